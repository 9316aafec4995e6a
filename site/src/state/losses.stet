// Tells the planner of stored work that's going, and offers it as a file.
import json
import ../rules/chart { Chart }
import ../rules/drawer
import ../wording

pub data Notice { key id: Int, words: Text, file_name: Text, contents: Text }

// The newest comes first.
pub var notices = List<Notice>()
var next_id = 0

// Unreadable text stays in the browser until it's overwritten, and is reported just once.
var reported = Set<Text>()

// The ways that a chart which can be read may go.
pub type Loss = pushed_out | not_kept | overwritten

fn explain(loss: Loss, name: Str) -> Text {
  match loss {
    :pushed_out =>
      "{name} was pushed out of the menu of seas, which keeps the last {drawer.capacity} charts."
    :not_kept => "{name} couldn't be kept in the browser, whose storage may be full. It may be gone after a reload."
    :overwritten => "{name}, as another tab left it, couldn't be kept in the browser. This tab's chart has taken its place."
  }
}

pub fn report(loss: Loss, sea: Chart) {
  contents = json.encode(sea)

  // A chart can come back on the screen and leave it again, and one notice of it at a time will do.
  if loss == :not_kept and @notices.any(it => it.contents == contents) { return }
  post(explain(loss, sea.name), "{sea.name}.json", contents)
}

pub fn report_unreadable_chart(text: Str) {
  if not @reported.add(text) { return }
  name = chart_names(text).first()
  named = name.map(it => ", {it},") else ""
  post(
    "The saved chart{named} couldn't be read, so another has taken its place.",
    "{name else "Chart"} (unreadable).json",
    text,
  )
}

pub fn report_unreadable_drawer(text: Str) {
  if not @reported.add(text) { return }
  names = chart_names(text.cut_text(`"opened":`).0)
  named = if names.is_empty() { "" } else { " It had {wording.list(names)}." }
  post(
    "The list of earlier charts couldn't be read, so it has gone from the menu of seas.{named}",
    "Earlier charts (unreadable).json",
    text,
  )
}

fn post(words: Text, file_name: Text, contents: Text) {
  @notices.insert(0, Notice { id: @next_id, words, file_name, contents })
  @next_id += 1
}

pub fn dismiss(id: Int) { @notices.retain(notice => notice.id != id) }

// The names that can be made out in damaged JSON, apart from those of hazards and landings.
fn chart_names(text: Str) -> List<Text> {
  text.split_text(`"name":`)
    .list()[1..]
    .filter(rest => not rest.contains(`"kind":`) and not rest.contains(`"square":`))
    .filter_map(rest => leading_string(rest))
}

fn leading_string(text: Str) -> Text? {
  for end, byte in text.bytes {
    if byte == '"' and json.try_decode<Text>(text[..end + 1]) is some(found) { return found }
  }

  none
}
