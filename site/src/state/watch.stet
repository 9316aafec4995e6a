// Watches for lost work, by reading what the browser has really stored. A slot can't tell, since it
// also holds what it has failed to save, and doesn't hear of other tabs while its own is frozen.
import ../rules/chart { Chart }
import ../rules/drawer { Drawer }
import ../rules/twins
import ./losses { Loss }

pub const chart_key = "chart"
pub const drawer_key = "drawer"

// These two report text that can't be read. One comes before each write, which would destroy it.
pub fn read_or_report_chart() -> ignorable Chart? {
  text = try Storage.get(:local, chart_key)
  stored = twins.read_chart(text)
  if stored is none { losses.report_unreadable_chart(text) }
  stored
}

pub fn read_or_report_drawer() -> ignorable Drawer? {
  text = try Storage.get(:local, drawer_key)
  stored = drawer.read_drawer(text)
  if stored is none { losses.report_unreadable_drawer(text) }
  stored
}

// A chart that's in the stored drawer will outlast a reload, and so isn't lost.
pub fn report_unless_in_drawer(loss: Loss, sea: Chart) {
  if read_or_report_drawer()?.charts.has(sea) != true { losses.report(loss, sea) }
}
