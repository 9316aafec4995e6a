// The chart that's being worked on. It's kept in the browser, and each change can be undone.
import storage
import extra/undo
import ../geometry { Point }
import ../paint/stroke { Paint, Stroke }
import ../rules/chart { Chart }
import ../rules/drawer { Drawer }
import ../rules/twins { Joined }
import ../seas/examples { Example }
import ./losses

const chart_key = "chart"
const drawer_key = "drawer"

live first_chart = Example.marrow.chart()

live saved = storage.slot(
  chart_key,
  @first_chart,
  from_text: twins.read_chart,
  on.outside_change: forget_history(),
)

live put_away =
  storage.slot(drawer_key, Drawer { opened: @first_chart }, from_text: drawer.read_drawer)

var history = undo.History<Chart>.new(max_steps: 100)
var drawing: Stroke? = none

// What the latest save expected to replace. If it failed, the next expects the same.
var last_stored: Chart? = none

// allow(slow-guard): It reads each hazard's name once, and stops twins from ever being judged.
pub live sea: Joined = @drawing?.sea else @saved.value
pub live is_painting = @drawing is not none
pub live can_undo = @history.can_undo()
pub live can_redo = @history.can_redo()
pub live earlier_charts: List<Chart> = @put_away.value.charts.filter(it => it != @saved.value)

// Another tab has changed the chart, and neither Undo nor a stroke should wipe that out.
fn forget_history() {
  @history.clear()
  @drawing = none
}

task report_unreadable {
  restart on @saved.is_unreadable, @put_away.is_unreadable

  check_saved()
  check_put_away()
}

// These also come before each write, since a tab that's frozen doesn't hear of another's changes.
// They return what's really stored, while a slot also holds what it has failed to save.
fn check_saved() -> ignorable Chart? {
  text = try Storage.get(:local, chart_key)
  stored = twins.read_chart(text)
  if stored is none { losses.report_unreadable_chart(text) }
  stored
}

fn check_put_away() -> ignorable Drawer? {
  text = try Storage.get(:local, drawer_key)
  stored = drawer.read_drawer(text)
  if stored is none { losses.report_unreadable_drawer(text) }
  stored
}

fn is_safely_put_away(wanted: Chart) -> Bool { check_put_away()?.charts.has(wanted) == true }

fn save(next: Chart) {
  (stored, leaving) = (check_saved(), copy @saved.value)
  if not @saved.has_failed { @last_stored = leaving }
  @saved.set(next)

  // After a save has failed, the slot takes no other tab's chart, and just writes over it.
  if stored is some(theirs) and theirs != @last_stored and theirs != next {
    if not @saved.has_failed and not is_safely_put_away(theirs) {
      losses.report(:overwritten, theirs)
    }
  }

  // The menu of seas now lists this one, whether or not there was room for it.
  if @put_away.value.charts.has(leaving) and not is_safely_put_away(leaving) {
    losses.report(:not_kept, leaving)
  }
}

// Undo doesn't outlast a reload, so the chart that's replaced is put away first.
pub fn open(next: Chart) {
  current = @saved.value
  check_put_away()
  for lost in @put_away.change(it => it.swap(current, next)) { losses.report(:pushed_out, lost) }
  commit(next)
}

// Makes a changed chart the current one, as one step.
pub fn commit(next: Chart) {
  @drawing = none
  if next == @saved.value { return }
  @history.record(@saved.value)
  save(next)
}

pub fn begin_stroke(paint: Paint, radius: F64, at: Point) {
  @drawing = Stroke(@saved.value, paint, radius, at)
}

pub fn continue_stroke(to: Point) {
  if edit @drawing is some(current) { current.move_to(to) }
}

pub fn finish_stroke() {
  if @drawing is some(current) { commit(current.finish()) }
}

pub fn cancel_stroke() { @drawing = none }

// In the middle of a stroke, that stroke is what's undone.
pub fn step_back() {
  if @is_painting { return cancel_stroke() }
  var current = copy @saved.value
  if @history.undo(edit current) { save(current) }
}

pub fn step_forward() {
  cancel_stroke()
  var current = copy @saved.value
  if @history.redo(edit current) { save(current) }
}
