// The chart that's being worked on. It's kept in the browser, and each change can be undone.
import storage
import extra/undo
import ../geometry { Point }
import ../paint/stroke { Paint, Stroke }
import ../rules/chart { Chart }
import ../rules/drawer { Drawer }
import ../rules/twins { Joined }
import ../seas/examples { Example }

live first_chart = Example.marrow.chart()

live saved = storage.slot(
  "chart",
  @first_chart,
  from_text: twins.read_chart,
  on.outside_change: forget_history(),
)

live put_away =
  storage.slot("drawer", Drawer { opened: @first_chart }, from_text: drawer.read_drawer)

var history = undo.History<Chart>.new(max_steps: 100)
var drawing: Stroke? = none

// allow(slow-guard): It reads each hazard's name once, and stops twins from ever being judged.
pub live sea: Joined = @drawing?.sea else @saved.value
pub live is_painting = @drawing is not none
pub live can_undo = @history.can_undo()
pub live can_redo = @history.can_redo()
pub live earlier_charts: List<Chart> = @put_away.value.charts.filter(it => it != @saved.value)

// Another tab has changed the chart, and neither Undo nor a stroke should wipe that out.
fn forget_history() {
  @history.clear()
  @drawing = none
}

// Undo doesn't outlast a reload, so the chart that's replaced is put away first.
pub fn open(next: Chart) {
  current = @saved.value
  @put_away.change(it => it.swap(current, next))
  commit(next)
}

// Makes a changed chart the current one, as one step.
pub fn commit(next: Chart) {
  @drawing = none
  if next == @saved.value { return }
  @history.record(@saved.value)
  @saved.set(next)
}

pub fn begin_stroke(paint: Paint, radius: F64, at: Point) {
  @drawing = Stroke(@saved.value, paint, radius, at)
}

pub fn continue_stroke(to: Point) {
  if edit @drawing is some(current) { current.move_to(to) }
}

pub fn finish_stroke() {
  if @drawing is some(current) { commit(current.finish()) }
}

pub fn cancel_stroke() { @drawing = none }

// In the middle of a stroke, that stroke is what's undone.
pub fn step_back() {
  if @is_painting { return cancel_stroke() }
  var current = copy @saved.value
  if @history.undo(edit current) { @saved.set(current) }
}

pub fn step_forward() {
  cancel_stroke()
  var current = copy @saved.value
  if @history.redo(edit current) { @saved.set(current) }
}
