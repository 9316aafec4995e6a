// Changes to the chart that are made in fields and with buttons.
import unicode
import ../rules/chart { ApproachKm, Chart, End }
import ./board

pub const longest_name = 40

fn change(make: fn(edit Chart)) {
  board.finish_stroke()
  var sea = copy board.sea
  make(edit sea)
  board.commit(sea)
}

// A blank name is turned down, and the old one stays.
fn rename(edit name: Text, typed: Str) {
  trimmed = unicode.trim(typed)
  if not trimmed.is_empty() { name = trimmed }
}

pub fn rename_hazard(position: Size, typed: Str) {
  change(sea => if position < sea.hazards.size { rename(edit sea.hazards[position].name, typed) })
}

pub fn remove_hazard(position: Size) {
  change(sea => if position < sea.hazards.size { _ = sea.hazards.remove(position) })
}

pub fn rename_landing(end: End, typed: Str) {
  change(sea => rename(edit sea.landing(end).name, typed))
}

pub fn set_approach(km: ApproachKm) { change(sea => sea.approach_km = km) }
