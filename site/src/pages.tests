// Helpers for the tests that use the page.
import json
import test_tabs { BrowserTab, css, open_tab, wait }
import ./rules/chart { Chart }

// Waits for the search to catch up with the chart.
pub fn settle() { wait(100ms) }

pub fn open_example() -> BrowserTab {
  tab = open_tab("/")
  settle()
  tab
}

pub fn open_with(sea: Chart) -> BrowserTab {
  tab = test_tabs.open_blank_tab()
  tab.store(:local, "chart", json.encode(sea))
  tab.visit("/")
  settle()
  tab
}

pub fn verdict(tab: BrowserTab) -> List<Text> { tab.texts(css(".headline h2, .headline p")) }
