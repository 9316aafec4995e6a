import json
import random
import test_tabs { BrowserTab, css }
import ../pages {
  choose_file, download, names, open_example, open_sea, open_with, open_with_stored, saved_chart,
  settle, verdict,
}
import ../rules/fixtures { block, hazard, strait }
import ../sessions { Step, take_step }

with test_tabs

// Two landslides named North close the sea, apart from a protected fault that lies between them.
fn with_twins() -> Chart {
  Chart {
    ..Example.blank.chart(),
    protected: block(48, 20, 48, 39),
    hazards: [
      hazard("North", :landslide, block(48, 0, 48, 19)),
      hazard("Middle", :fault, block(48, 20, 48, 39)),
      hazard("North", :landslide, block(48, 40, 48, 59)),
    ],
  }
}

type Source = storage | file | another_tab | menu

fn open_from(source: Source, sea: Chart) -> BrowserTab {
  if source == :storage { return open_with(sea) }
  tab = open_example()
  match source {
    :file => choose_file(tab, json.encode(sea))
    :another_tab => tab.store(:local, "chart", json.encode(sea))
    else => {
      tab.store(:local, "drawer", json.encode(Drawer { charts: [sea], opened: sea }))
      open_sea(tab, "Earlier chart 1: {sea.name}")
    }
  }

  settle()
  tab
}

test "a chart that was saved with twins opens with them joined, wherever it comes from" {
  set_time_limit(120s)
  tab = open_from(each(Source.all), with_twins())
  expect verdict(tab) == ["Not independent", "North could cut both routes."]
  expect names(tab) == ["North", "Middle"]
  tab.click("Remove Middle")
  expect saved_chart(tab).hazards
    == [hazard("North", :landslide, block(48, 0, 48, 19).union(block(48, 40, 48, 59)))]
}

test "a chart with twins that's only looked at is still one chart in the menu, with them joined" {
  twinned = with_twins()
  tab = open_with(twinned)
  tab.store(:local, "drawer", json.encode(Drawer { charts: [twinned], opened: twinned }))
  open_sea(tab, "Open Water")
  tab.click(css(".sea-name"))
  expect tab.texts(css(".earlier small")) == ["As you left it, with 2 hazards"]
}

const torn = `{"name":"Mine","depths":[1,2`

fn notices(tab: BrowserTab) -> List<Text> { tab.texts(css(".notice p")) }

test "a saved chart that can't be read is named, and offered as a file even after a stroke" {
  set_time_limit(120s)
  tab = open_with_stored("chart", torn)
  expect tab.texts(css(".sea-name")) == ["The Marrow Sea"]
  expect notices(tab).size == 1 and notices(tab)[0].contains("Mine, couldn't be read")
  pages.drag(tab, (60, 5), (70, 5))
  expect saved_chart(tab).hazards.size == 6 and notices(tab).size == 1
  expect download(tab, "Save it as a file").text() == torn and notices(tab).size == 1
}

test "the file of a chart that can't be read is named for that chart" {
  tab = open_with_stored("chart", torn)
  expect download(tab, "Save it as a file").name == "Mine (unreadable).json"
}

test "a first visit has no notice" { expect open_example().count(css(".notice, .toast")) == 0 }

// The oldest is named First.
fn waiting(count: Int) -> Drawer {
  charts = List.filled_by(count, i => {
    Chart { ..strait(), name: if i == count - 1 { "First" } else { "Chart {i}" } }
  })

  Drawer { charts, opened: Example.marrow.chart() }
}

fn paint_and_open_another(tab: BrowserTab) {
  tab.click("Remove Tern Slide")
  open_sea(tab, "Open Water")
}

test "a chart that an eleventh pushes out is named, and its file opens as that chart" {
  set_time_limit(120s)
  tab = open_with_stored("drawer", json.encode(waiting(10)))
  paint_and_open_another(tab)
  expect notices(tab).size == 1 and notices(tab)[0].starts_with("First was pushed out")
  choose_file(tab, download(tab, "Save it as a file").text())
  expect saved_chart(tab) == waiting(10).charts[9]
}

test "a tenth chart pushes out none" {
  set_time_limit(120s)
  tab = open_with_stored("drawer", json.encode(waiting(9)))
  paint_and_open_another(tab)
  tab.click(css(".sea-name"))
  expect notices(tab).is_empty() and tab.count(css(".earlier")) == 10
}

// Another tab may write while this one is frozen, and then this one doesn't hear of it.
type Arrival = before_loading | heard | unheard

fn open_and_store(arrival: Arrival, key: Str, text: Str) -> BrowserTab {
  if arrival == :before_loading { return open_with_stored(key, text) }
  tab = open_example()
  tab.store(:local, key, text, is_heard: arrival == :heard)
  settle()
  tab
}

// Saves the file of each notice, and then dismisses it.
fn offered_files(tab: BrowserTab) -> List<Text> {
  while not notices(tab).is_empty() {
    tab.click(css(".notice:last-child button", text: "Save it as a file"))
    tab.click(css(".notice:last-child [aria-label=Dismiss]"))
  }

  tab.downloads().map(file => file.text())
}

test "whatever is stored and then lost is offered as a file, once, however it got there" {
  set_time_limit(180s)
  (full, overfull) = (json.encode(waiting(10)), waiting(11))
  damaged = full.replace(`"name":"First","depths":[-50,`, `"name":"First","depths":[`)
  (key, stored, lost) = each(
    ("chart", Text(torn), List.filled(1, Text(torn))),
    ("drawer", damaged, List.filled(1, damaged)),
    ("drawer", json.encode(overfull), overfull.charts[9..].map(it => json.encode(it))),
  )
  tab = open_and_store(each(Arrival.all), key, stored)
  paint_and_open_another(tab)
  test_tabs.wait(1m)
  expect offered_files(tab).sorted() == lost.sorted()
}

test "a notice comes as soon as the page knows, and doesn't come back once it's dismissed" {
  set_time_limit(120s)
  tab = open_and_store(each(Arrival.before_loading, Arrival.heard), each("chart", "drawer"), torn)
  expect offered_files(tab) == [torn]
  paint_and_open_another(tab)
  expect notices(tab).is_empty()
}

test "a double-click dismisses only one notice" {
  set_time_limit(120s)
  tab = open_with_stored("drawer", json.encode(waiting(11)))
  paint_and_open_another(tab)
  tab.double_click(css(".notice:first-child [aria-label=Dismiss]"))
  expect notices(tab).size == 1
}

test "a drawer that can't be read is reported with the names of the charts that waited in it" {
  tab = open_with_stored("drawer", json.encode(waiting(2)).replace("[-50,", "["))
  expect notices(tab) == [
    "The list of earlier charts couldn't be read, so it has gone from the menu of seas. "
      + "It had Chart 0 and First.",
  ]
}

// Chromium gives a site this many characters, counting the keys.
const quota = 5 * 1024 * 1024

// Fills the browser's storage with other data, until `room` characters are free.
fn leave_room(tab: BrowserTab, room: Int) {
  tab.store(:local, "other", "")
  used = tab.stored_keys(:local).sum(key => key.size + (tab.stored(:local, key)?.size else 0))
  tab.store(:local, "other", "x".repeat(quota - used - room))
}

test "a chart that there's no room to put away is named, and its file opens as that chart" {
  set_time_limit(120s)
  tab = open_example()
  pages.drag(tab, (60, 5), (70, 5))
  painted = saved_chart(tab)
  leave_room(tab, 20_000)
  open_sea(tab, "Open Water")
  expect tab.texts(css(".sea-name")) == ["Open Water"] and saved_chart(tab).name == "Open Water"
  expect notices(tab).size == 1 and notices(tab)[0].starts_with("The Marrow Sea couldn't be kept")
  choose_file(tab, download(tab, "Save it as a file").text())
  expect saved_chart(tab) == painted and names(tab).size == 6
}

test "a file opens with no room to keep the last chart, whose own file is named for it" {
  set_time_limit(120s)
  tab = open_example()
  pages.drag(tab, (60, 5), (70, 5))
  painted = saved_chart(tab)
  leave_room(tab, 20_000)
  choose_file(tab, json.encode(strait()))
  expect tab.texts(css(".sea-name")) == ["Test Strait"]
  expect notices(tab).size == 1 and notices(tab)[0].starts_with("The Marrow Sea couldn't be kept")
  file = download(tab, "Save it as a file")
  expect file.name == "The Marrow Sea.json" and json.decode<Chart>(file.text()) == painted
}

test "with room to put it away, a painted chart gets no notice, and outlasts a reload" {
  set_time_limit(120s)
  tab = open_example()
  pages.drag(tab, (60, 5), (70, 5))
  open_sea(tab, "Open Water")
  expect notices(tab).is_empty()
  tab.reload()
  tab.click(css(".sea-name"))
  expect tab.texts(css(".earlier")) == ["The Marrow Sea As you left it, with 6 hazards"]
}

test "a chart that isn't kept has one notice at a time, and a new one if it leaves again" {
  set_time_limit(120s)
  tab = open_example()
  tab.set_storage_full(true)
  paint_and_open_another(tab)
  for button in ["Undo", "Redo"] { tab.click(button) }
  expect offered_files(tab).size == 1
  open_sea(tab, "Gullet Narrows")
  expect notices(tab).is_empty()
  for item in ["Earlier chart 1: The Marrow Sea", "Open Water"] { open_sea(tab, item) }
  expect notices(tab).size == 1
}

test "another tab's chart is offered as a file when a tab whose save had failed writes over it" {
  set_time_limit(120s)
  tab = open_with(Example.marrow.chart())
  tab.set_storage_full(true)
  tab.click("Remove Tern Slide")
  tab.set_storage_full(false)
  has_other_tab = each(false, true)
  if has_other_tab { tab.store(:local, "chart", json.encode(strait())) }
  open_sea(tab, "Open Water")
  expect notices(tab).all(it => it.starts_with("Test Strait, as another tab left it"))
  expect offered_files(tab) == List.filled(if has_other_tab { 1 } else { 0 }, json.encode(strait()))
}

fn work_on_screen(tab: BrowserTab) -> Text { tab.texts(css(".landing"))[0] }

fn work_in_drawer(tab: BrowserTab) -> List<Text> {
  stored = drawer.read_drawer(tab.stored(:local, "drawer") else "") else return []
  stored.charts.map(it => it.start.name)
}

// Each run takes these in its own order, with its own amount of room for each step.
const errands: List<List<Step>> = [
  [:work, :example],
  [:work, :example, :undo, :redo],
  [:work, :example, :earlier, :example],
  [:work, :another_tab, :example],
  [:work, :earlier],
  [:reload],
]

test "however full the storage is, work that leaves the screen is stored, or offered as a file" {
  set_time_limit(180s)
  var rng = random.new(each(0..8)), order = copy errands
  rng.shuffle(edit order)
  tab = open_with(strait())
  var owed = List<Text>(), offered = List<Text>()
  for number, step in order.flat_map(it => it) {
    leave_room(tab, [1000, 20_000, 50_000, 1_000_000][rng.below(4)])
    tab.set_storage_full(rng.below(3) == 0 and step != :another_tab)
    (before, work, downloaded) = (work_on_screen(tab), "Work {number}", tab.downloads().size)
    take_step(tab, step, work)
    test_tabs.wait(1s)
    tab.set_storage_full(false)
    (shown, kept) = (work_on_screen(tab), work_in_drawer(tab))
    is_replaced = step is :example | :earlier and shown != before
    if is_replaced and before.starts_with("Work") { owed.push(before) }

    // After these, the chart that's stored is there to be worked on.
    if step is :reload | :another_tab { owed.retain(it => kept.has(it)) }
    if step == :another_tab and shown != work { owed.push(work) }

    // A notice that was dismissed doesn't cover a chart that has been back on the screen since.
    files = offered_files(tab)[downloaded..].map(it => json.decode<Chart>(it).start.name)
    offered = (offered + files).filter(it => it != shown)
    safe = kept + offered + [shown, saved_chart(tab).start.name]
    expect owed.filter(it => not safe.has(it)) == []
    expect files.filter(it => kept.has(it)) == []
  }
}
