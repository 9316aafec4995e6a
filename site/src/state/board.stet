// The chart that's being worked on, with the stroke in progress. Each change can be undone.
import extra/undo
import ../geometry { Point }
import ../paint/stroke { Paint, Stroke }
import ../rules/chart { Chart }
import ../rules/twins { Joined }
import ./saving

live saved = saving.charts(on.outside_change: forget_history())

var history = undo.History<Chart>.new(max_steps: 100)
var drawing: Stroke? = none

// allow(slow-guard): It reads each hazard's name once, and stops twins from ever being judged.
pub live sea: Joined = @drawing?.sea else @saved.current
pub live is_painting = @drawing is not none
pub live can_undo = @history.can_undo()
pub live can_redo = @history.can_redo()

// The drawer may hold the current chart too, but there's no need to list that.
pub live others_in_drawer: List<Chart> = @saved.in_drawer.filter(it => it != @saved.current)

// Another tab has changed the chart, and neither Undo nor a stroke should wipe that out.
fn forget_history() {
  @history.clear()
  @drawing = none
}

// Undo doesn't outlast a reload, so the chart that's replaced goes in the drawer first.
pub fn open(next: Chart) {
  @saved.make_way_for(next)
  commit(next)
}

// Makes a changed chart the current one, as one step.
pub fn commit(next: Chart) {
  @drawing = none
  if next == @saved.current { return }
  @history.record(@saved.current)
  @saved.save(next)
}

pub fn begin_stroke(paint: Paint, radius: F64, at: Point) {
  @drawing = Stroke(@saved.current, paint, radius, at)
}

pub fn continue_stroke(to: Point) {
  if edit @drawing is some(current) { current.move_to(to) }
}

pub fn finish_stroke() {
  if @drawing is some(current) { commit(current.finish()) }
}

pub fn cancel_stroke() { @drawing = none }

// In the middle of a stroke, that stroke is what's undone.
pub fn step_back() {
  if @is_painting { return cancel_stroke() }
  var current = copy @saved.current
  if @history.undo(edit current) { @saved.save(current) }
}

pub fn step_forward() {
  cancel_stroke()
  var current = copy @saved.current
  if @history.redo(edit current) { @saved.save(current) }
}
