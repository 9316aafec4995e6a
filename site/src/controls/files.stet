// Saving and opening charts, and downloading the cable tables.
import browser
import csv
import icons { Icon }
import json
import uploads { FileButton }
import widgets/menus { Menu, MenuItem }
import widgets/toasts
import ../rules/chart { Chart }
import ../rules/marks
import ../rules/pair { Pair }
import ../rules/twins
import ../rules/units { Unit }
import ../state/board
import ../state/focus { Role }
import ../state/lengths
import ../state/planning
import ../wording

pub view FileButtons() {
  <FileButton
    class="ghost"
    aria-label="Open"
    accept=".json,application/json"
    multiple={false}
    on.files={for file in value { open_file(file) }}
  >
    <Icon name={icons.folder_open}/><span class="wide-only">"Open"</span>
  </FileButton>
  <Menu class="ghost" aria-label="Save">
    view label() {
      <Icon name={icons.download}/><span class="wide-only">"Save"</span>
    }
    <MenuItem on.click={download(json.encode(board.sea), "{board.sea.name}.json")}>
      "This chart, to open later"
    </MenuItem>
    <MenuItem disabled={planning.shown is none} on.click={download_sections()}>
      "The cable sections, as CSV"
    </MenuItem>
  </Menu>
}

pub fn open(sea: Chart) {
  if sea == board.sea { return }
  board.open(sea)
  toasts.show("Opened {sea.name}. Undo brings back the last chart.")
}

action open_file(file: File) {
  queue if running

  text = await Files.read_text(file) else ""
  if twins.read_chart(text) is some(sea) {
    open(sea)
  } else {
    toasts.show("That file isn't a chart from this page, so nothing has changed.", kind: :error)
  }
}

fn download(text: Str, name: Str) { Files.download(File([text], name)) }

fn download_sections() {
  pair = planning.shown else return
  download(sections_csv(pair, lengths.unit), "{board.sea.name} cables.csv")
}

fn sections_csv(pair: Pair, unit: Unit) -> Text {
  headings: List<Text> = [
    "Route", "From ({unit.label})", "Terrain", "Hazard", "Cable", "Burial", "Length ({unit.label})",
    "Price ($)", "From landing", "To landing",
  ]

  // The last two columns are typed names, which a spreadsheet mustn't run or turn into numbers.
  formats = List.filled(headings.size - 2, csv.ColumnFormat.general) + [:words, :words]
  var sheet = csv.Writer.for_people(',', formats, line_ending: :lf)
  sheet.write_row(headings)
  for role in Role.all {
    route = role.route_in(pair)
    for shown in marks.shown_sections(route, unit) {
      section = shown.stretch.section
      cable = section.ground.cable()
      sheet.write_row([
        role.label,
        wording.bare_length(shown.from),
        section.ground.terrain.label,
        section.ground.hazard?.label else "",
        cable.armor.label,
        cable.burial.label,
        wording.bare_length(shown.length),
        "{section.price()}",
        route.from.name,
        route.to.name,
      ])
    }
  }

  // Excel garbles letters outside ASCII unless the file begins with a byte-order mark.
  text = sheet.take_text()
  if text.bytes.all(byte => byte < 128) { text } else { "\u{feff}{text}" }
}
