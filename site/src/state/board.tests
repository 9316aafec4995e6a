import json
import test_tabs { BrowserTab, css }
import ../pages {
  choose_file, names, open_example, open_sea, open_with, saved_chart, settle, verdict,
}
import ../rules/fixtures { block, hazard }

with test_tabs

// Two landslides named North close the sea, apart from a protected fault that lies between them.
fn with_twins() -> Chart {
  Chart {
    ..Example.blank.chart(),
    protected: block(48, 20, 48, 39),
    hazards: [
      hazard("North", :landslide, block(48, 0, 48, 19)),
      hazard("Middle", :fault, block(48, 20, 48, 39)),
      hazard("North", :landslide, block(48, 40, 48, 59)),
    ],
  }
}

type Source = storage | file | another_tab | menu

fn open_from(source: Source, sea: Chart) -> BrowserTab {
  if source == :storage { return open_with(sea) }
  tab = open_example()
  match source {
    :file => choose_file(tab, json.encode(sea))
    :another_tab => tab.store(:local, "chart", json.encode(sea))
    else => {
      tab.store(:local, "drawer", json.encode(Drawer { charts: [sea], opened: sea }))
      open_sea(tab, "Earlier chart 1: {sea.name}")
    }
  }

  settle()
  tab
}

test "a chart that was saved with twins opens with them joined, wherever it comes from" {
  set_time_limit(120s)
  tab = open_from(each(Source.all), with_twins())
  expect verdict(tab) == ["Not independent", "North could cut both routes."]
  expect names(tab) == ["North", "Middle"]
  tab.click("Remove Middle")
  expect saved_chart(tab).hazards
    == [hazard("North", :landslide, block(48, 0, 48, 19).union(block(48, 40, 48, 59)))]
}

test "a chart with twins that's only looked at is still one chart in the menu, with them joined" {
  twinned = with_twins()
  tab = open_with(twinned)
  tab.store(:local, "drawer", json.encode(Drawer { charts: [twinned], opened: twinned }))
  open_sea(tab, "Open Water")
  tab.click(css(".sea-name"))
  expect tab.texts(css(".earlier small")) == ["As you left it, with 2 hazards"]
}
