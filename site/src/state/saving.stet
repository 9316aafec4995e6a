// Keeps two things in the browser: the current chart, and the drawer of those that it replaced.
import storage
import ../rules/chart { Chart }
import ../rules/drawer { Drawer }
import ../rules/twins
import ../seas/examples { Example }
import ./losses
import ./watch { chart_key, drawer_key }

// `on.outside_change` runs when another tab has changed the current chart.
pub helper charts(on.outside_change) {
  live first_chart = Example.marrow.chart()

  live chart_slot = storage.slot(
    chart_key,
    @first_chart,
    from_text: twins.read_chart,
    on.outside_change: on.outside_change(),
  )

  live drawer_slot =
    storage.slot(drawer_key, Drawer { opened: @first_chart }, from_text: drawer.read_drawer)

  // What the latest write expected to replace. If it failed, the next expects the same.
  var expected: Chart? = none

  pub live current: Chart = @chart_slot.value
  pub live in_drawer: List<Chart> = @drawer_slot.value.charts

  task report_unreadable {
    restart on @chart_slot.is_unreadable, @drawer_slot.is_unreadable

    watch.read_or_report_chart()
    watch.read_or_report_drawer()
  }

  // Makes a chart the current one, and reports any work that goes with no copy in the drawer.
  pub fn save(next: Chart) {
    leaving = copy @current
    if write(next) is some(theirs) { watch.report_unless_in_drawer(:overwritten, theirs) }

    // The menu of seas now lists this one, whether or not there was room to store the drawer.
    if @in_drawer.has(leaving) { watch.report_unless_in_drawer(:not_kept, leaving) }
  }

  // Returns another tab's chart if it wrote over one. That can happen after a write has failed,
  // since the slot then stops following other tabs.
  fn write(next: Chart) -> Chart? {
    replaced = watch.read_or_report_chart()
    if not @chart_slot.has_failed { @expected = @current }
    @chart_slot.set(next)
    if @chart_slot.has_failed or replaced == @expected or replaced == next { return none }
    replaced
  }

  // Puts the current chart in the drawer, if it has been worked on, before another is opened.
  pub fn make_way_for(next: Chart) {
    leaving = @current
    watch.read_or_report_drawer()
    for lost in @drawer_slot.change(it => it.swap(leaving, next)) {
      losses.report(:pushed_out, lost)
    }
  }
}
