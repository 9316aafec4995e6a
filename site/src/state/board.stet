// The chart that's being worked on. It's kept in the browser, and each change can be undone.
import storage
import extra/undo
import ../geometry { Point }
import ../paint/stroke { Paint, Stroke }
import ../rules/chart { Chart }
import ../rules/drawer { Drawer }
import ../rules/twins { Joined }
import ../seas/examples { Example }
import ./losses

const chart_key = "chart"
const drawer_key = "drawer"

live first_chart = Example.marrow.chart()

live saved = storage.slot(
  chart_key,
  @first_chart,
  from_text: twins.read_chart,
  on.outside_change: forget_history(),
)

live put_away =
  storage.slot(drawer_key, Drawer { opened: @first_chart }, from_text: drawer.read_drawer)

var history = undo.History<Chart>.new(max_steps: 100)
var drawing: Stroke? = none

// allow(slow-guard): It reads each hazard's name once, and stops twins from ever being judged.
pub live sea: Joined = @drawing?.sea else @saved.value
pub live is_painting = @drawing is not none
pub live can_undo = @history.can_undo()
pub live can_redo = @history.can_redo()
pub live earlier_charts: List<Chart> = @put_away.value.charts.filter(it => it != @saved.value)

// Another tab has changed the chart, and neither Undo nor a stroke should wipe that out.
fn forget_history() {
  @history.clear()
  @drawing = none
}

task report_unreadable {
  restart on @saved.is_unreadable, @put_away.is_unreadable

  check_saved()
  check_put_away()
}

// These also come before each write, since a tab that's frozen doesn't hear of another's changes.
fn check_saved() {
  text = Storage.get(:local, chart_key) else return
  if twins.read_chart(text) is none { losses.report_unreadable_chart(text) }
}

fn check_put_away() {
  text = Storage.get(:local, drawer_key) else return
  if drawer.read_drawer(text) is none { losses.report_unreadable_drawer(text) }
}

fn save(next: Chart) {
  check_saved()
  @saved.set(next)
}

// Undo doesn't outlast a reload, so the chart that's replaced is put away first.
pub fn open(next: Chart) {
  current = @saved.value
  check_put_away()
  for lost in @put_away.change(it => it.swap(current, next)) { losses.report_pushed_out(lost) }
  commit(next)
}

// Makes a changed chart the current one, as one step.
pub fn commit(next: Chart) {
  @drawing = none
  if next == @saved.value { return }
  @history.record(@saved.value)
  save(next)
}

pub fn begin_stroke(paint: Paint, radius: F64, at: Point) {
  @drawing = Stroke(@saved.value, paint, radius, at)
}

pub fn continue_stroke(to: Point) {
  if edit @drawing is some(current) { current.move_to(to) }
}

pub fn finish_stroke() {
  if @drawing is some(current) { commit(current.finish()) }
}

pub fn cancel_stroke() { @drawing = none }

// In the middle of a stroke, that stroke is what's undone.
pub fn step_back() {
  if @is_painting { return cancel_stroke() }
  var current = copy @saved.value
  if @history.undo(edit current) { save(current) }
}

pub fn step_forward() {
  cancel_stroke()
  var current = copy @saved.value
  if @history.redo(edit current) { save(current) }
}
