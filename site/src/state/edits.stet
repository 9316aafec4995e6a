// Changes to the chart that are made in fields and with buttons.
import unicode
import widgets/toasts
import ../rules/chart { ApproachKm, Chart, End, Landing, Station }
import ../rules/twins
import ./board

pub type Named = hazard(position: Size) | landing(Station)

// A name that's still being typed. A finger can change the chart without leaving the field.
var typing: (Named, Text)? = none

// Entering a name can join two hazards, and so move the later ones up the list.
pub var join_count = 0

fn change(make: fn(edit Chart)) {
  board.finish_stroke()
  var sea = copy board.sea
  entered = @typing.take()
  if entered is some((named, typed)) { rename(edit sea, named, typed) }
  make(edit sea)

  // This comes last, since it moves the hazards from the positions that `make` knows.
  joined = twins.join(sea)
  board.commit(joined)
  if entered is some((_, typed)) and joined.hazards.size < sea.hazards.size {
    @join_count += 1
    toasts.show(
      "Joined two hazards into one, {unicode.trim(typed)}. Undo parts them.",
      duration: 10s,
    )
  }
}

// A blank name is turned down, and the old one stays.
fn rename(edit sea: Chart, named: Named, typed: Str) {
  name = unicode.trim(typed)
  if name.is_empty() { return }
  match named {
    :hazard(position) => if position < sea.hazards.size { sea.hazards[position].name = name }
    :landing(station) => if sea.square_of(station) is some(square) {
      sea.set_landing(station, Landing { name, square })
    }
  }
}

pub fn type_name(named: Named, typed: Str) { @typing = (named, Text(typed)) }

pub fn typed_name(named: Named) -> Text? {
  (typed_for, typed) = try @typing
  if typed_for == named { typed } else { none }
}

pub fn finish_name() {
  if @typing is not none {
    change(_ => {})
  }
}

// After Undo or another tab has changed the chart, the position might be another hazard's.
task forget_typing {
  restart on board.sea

  @typing = none
}

pub fn remove_hazard(position: Size) {
  change(sea => if position < sea.hazards.size { _ = sea.hazards.remove(position) })
}

pub fn set_approach(km: ApproachKm) { change(sea => sea.approach_km = km) }

pub fn add_second_landing(end: End) {
  change(sea => if sea.landing(end.second()) is none and not sea.add_second_landing(end) {
    toasts.show("There's no free shore for a second landing, so nothing has changed.", kind: :error)
  })
}

pub fn remove_second_landing(end: End) { change(sea => sea.remove_second_landing(end)) }
