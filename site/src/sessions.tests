// The steps of a planner's session, for the tests that mix them and see that no work is lost.
import json
import test_tabs { BrowserTab, css }
import ./pages { choose_file, open_sea, saved_chart }
import ./rules/fixtures { strait }

pub type Step = work | example | invent | file | earlier | undo | redo | reload | another_tab

// A piece of work, in this tab or another, is known by the name that it gives the first landing.
pub fn take_step(tab: BrowserTab, step: Step, work: Str) {
  match step {
    :work => {
      tab.click("Landings")
      tab.type("First landing's name", work)
      tab.press("enter")
    }
    :example => open_sea(tab, "Open Water")
    :invent => open_sea(tab, "Invent a sea")
    :file => choose_file(tab, json.encode(strait()))
    :earlier => open_oldest(tab)
    :undo => if tab.is_enabled("Undo") { tab.click("Undo") }
    :redo => if tab.is_enabled("Redo") { tab.click("Redo") }
    :reload => tab.reload()
    :another_tab => {
      var theirs = saved_chart(tab)
      theirs.start.name = work
      tab.store(:local, "chart", json.encode(theirs))
    }
  }
}

// Opens the last of the earlier charts in the menu of seas, if there are any.
pub fn open_oldest(tab: BrowserTab) {
  tab.click(css(".sea-name"))
  has_earlier = tab.count(css(".earlier")) > 0
  if has_earlier { tab.click(css(".earlier:last-of-type")) } else { tab.press("escape") }
}
