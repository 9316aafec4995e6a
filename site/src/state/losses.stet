// Tells the planner of stored work that's going, and offers it as a file.
import json
import ../rules/chart { Chart }
import ../rules/drawer
import ../wording

pub data Notice { key id: Int, words: Text, file_name: Text, contents: Text }

// The newest comes first.
pub var notices = List<Notice>()
var next_id = 0

// Unreadable text stays in the browser until it's overwritten, and is reported just once.
var reported = Set<Text>()

pub fn report_pushed_out(sea: Chart) {
  offer(
    "{sea.name} was pushed out of the menu of seas, which keeps the last {drawer.capacity} charts.",
    "{sea.name}.json",
    json.encode(sea),
  )
}

// A chart can come back on the screen and leave it again, and one notice of it at a time will do.
pub fn report_not_kept(sea: Chart) {
  contents = json.encode(sea)
  if @notices.any(it => it.contents == contents) { return }
  offer(
    "{sea.name} couldn't be kept in the browser, whose storage may be full. It may be gone after a reload.",
    "{sea.name}.json",
    contents,
  )
}

pub fn report_overwritten(sea: Chart) {
  offer(
    "{sea.name}, as another tab left it, couldn't be kept in the browser. This tab's chart has taken its place.",
    "{sea.name}.json",
    json.encode(sea),
  )
}

pub fn report_unreadable_chart(text: Str) {
  if not @reported.add(text) { return }
  name = chart_names(text).first()
  named = name.map(it => ", {it},") else ""
  offer(
    "The saved chart{named} couldn't be read, so another has taken its place.",
    "{name else "Chart"} (unreadable).json",
    text,
  )
}

pub fn report_unreadable_drawer(text: Str) {
  if not @reported.add(text) { return }
  names = chart_names(text.cut_text(`"opened":`).0)
  named = if names.is_empty() { "" } else { " It had {wording.list(names)}." }
  offer(
    "The list of earlier charts couldn't be read, so it has gone from the menu of seas.{named}",
    "Earlier charts (unreadable).json",
    text,
  )
}

fn offer(words: Text, file_name: Text, contents: Text) {
  @notices.insert(0, Notice { id: @next_id, words, file_name, contents })
  @next_id += 1
}

pub fn dismiss(id: Int) { @notices.retain(notice => notice.id != id) }

// The names that can be made out in damaged JSON, apart from those of hazards and landings.
fn chart_names(text: Str) -> List<Text> {
  text.split_text(`"name":`)
    .list()[1..]
    .filter(rest => not rest.contains(`"kind":`) and not rest.contains(`"square":`))
    .filter_map(rest => leading_string(rest))
}

fn leading_string(text: Str) -> Text? {
  for end, byte in text.bytes {
    if byte == '"' and json.try_decode<Text>(text[..end + 1]) is some(found) { return found }
  }

  none
}
