// Saving and opening charts, and downloading the cable tables.
import browser
import icons { Icon }
import json
import uploads { FileButton }
import widgets/menus { Menu, MenuItem }
import widgets/toasts
import ../rules/chart { Chart }
import ../rules/pair { Pair }
import ../rules/twins
import ../state/board
import ../state/focus { Role }
import ../state/planning
import ../wording

pub view FileButtons() {
  <FileButton
    class="ghost"
    aria-label="Open"
    accept=".json,application/json"
    multiple={false}
    on.files={for file in value { open_file(file) }}
  >
    <Icon name={icons.folder_open}/><span class="wide-only">"Open"</span>
  </FileButton>
  <Menu class="ghost" aria-label="Save">
    view label() {
      <Icon name={icons.download}/><span class="wide-only">"Save"</span>
    }
    <MenuItem on.click={download(json.encode(board.sea), "{board.sea.name}.json")}>
      "This chart, to open later"
    </MenuItem>
    <MenuItem disabled={planning.shown is none} on.click={download_sections()}>
      "The cable sections, as CSV"
    </MenuItem>
  </Menu>
}

pub fn open(sea: Chart) {
  if sea == board.sea { return }
  board.open(sea)
  toasts.show("Opened {sea.name}. Undo brings back the last chart.")
}

action open_file(file: File) {
  queue if running

  text = await Files.read_text(file) else ""
  if twins.read_chart(text) is some(sea) {
    open(sea)
  } else {
    toasts.show("That file isn't a chart from this page, so nothing has changed.", kind: :error)
  }
}

fn download(text: Str, name: Str) { Files.download(File([text], name)) }

fn download_sections() {
  pair = planning.shown else return
  download(sections_csv(pair), "{board.sea.name} cables.csv")
}

// None of these fields is text that someone typed, so none needs quotes.
fn sections_csv(pair: Pair) -> Text {
  var text = "Route,From (km),Terrain,Hazard,Cable,Burial,Length (km),Price ($)\n"
  for role in Role.all {
    for stretch in role.route_in(pair).stretches() {
      (section, cable) = (stretch.section, stretch.section.ground.cable())
      cells: List<Text> = [
        role.label,
        wording.bare_km(stretch.from),
        section.ground.terrain.label,
        section.ground.hazard?.label else "",
        cable.armor.label,
        cable.burial.label,
        wording.bare_km(section.length),
        "{section.price()}",
      ]
      text.add("{cells.join(",")}\n")
    }
  }

  text
}
