// Every hazard and the routes that it touches, with those that touch both at the top.
import icons { Icon }
import ../controls/name_field { NameField }
import ../map/zones { KindIcon }
import ../rules/chart { End, Hazard }
import ../rules/pair { Exposure }
import ../state/board
import ../state/drill
import ../state/edits
import ../state/focus { Role }
import ../state/planning
import ../wording

data Entry { key position: Size, hazard: Hazard, exposure: Exposure? }

table describe(exposure: Exposure) -> Str {
  :both    => "Touches both"
  :main    => "Main only"
  :backup  => "Backup only"
  :neither => "Clear"
}

live entries = list_entries()

fn list_entries() -> List<Entry> {
  var found = List<Entry>()
  for position, hazard in board.sea.hazards {
    found.push(Entry { position, hazard, exposure: planning.shown?.exposures.get(position) })
  }

  found.sorted_by(entry => entry.exposure != :both)
}

pub view Hazards() {
  <section>
    <header>
      <h2>"Hazards"</h2>
      if not @entries.is_empty() and planning.shown is not none {
        <small><Icon name={icons.zap}/>"stages an accident"</small>
      }
    </header>
    if @entries.is_empty() {
      <p class="muted">"There are none yet. Pick a kind above the chart, and paint one."</p>
    }
    <ul tabindex="-1">
      // A join replaces the rows, or the click or key that caused it would reach another hazard.
      for entry in @entries { <HazardRow key={edits.join_count} entry={entry}/> }
    </ul>
  </section>
}

view HazardRow(entry: Entry) {
  <li class="kind-{entry.hazard.kind.name}">
    <span
      class="kind"
      role="img"
      aria-label={entry.hazard.kind.label}
      data-tip={entry.hazard.kind.label}
    >
      <KindIcon kind={entry.hazard.kind}/>
    </span>
    <NameField
      class="hazard-name"
      aria-label="Name of {entry.hazard.name}"
      named={:hazard(entry.position)}
      name={entry.hazard.name}
    />
    if entry.exposure is some(exposure) {
      <span class="exposure touches-{exposure.name}">{describe(exposure)}</span>
      <button
        class="ghost icon small strike"
        aria-label="Stage an accident at {entry.hazard.name}"
        aria-pressed={drill.position == entry.position}
        data-tip="Stage an accident"
        on.click={stage_accident(entry.position)}
      >
        <Icon name={icons.zap}/>
      </button>
    }
    // The second click of a double-click would land on the row that has moved up.
    <button
      class="ghost icon small"
      aria-label="Remove {entry.hazard.name}"
      data-tip="Remove"
      on.click={if event.click_count != 2 { edits.remove_hazard(entry.position) }}
    >
      <Icon name={icons.trash_2}/>
    </button>
    if planning.shown is some(shown) {
      for role in Role.all {
        if pair.touches_only_at_corners(entry.hazard, role.route_in(shown)) {
          <small class="corner">"The {role.name} route touches it only at a corner."</small>
        }
      }
    }
    if entry.exposure == :both {
      <small class="advice">{advice(entry)}</small>
    }
  </li>
}

// On a phone, the list is a long way below the chart.
fn stage_accident(position: Size) {
  drill.toggle(position)
  if drill.position is not none { Window.scroll_into_view("stage") }
}

// A hazard that covers every landing of an end is bound to touch both cables.
fn advice_at(end: End, hazard: Hazard) -> Text? {
  landings = board.sea.landings_at(end)
  if not landings.all(it => hazard.area.has(it.square)) { return none }
  names = wording.list(landings.map(it => it.name))
  if landings.size == 1 {
    "It covers {names}. Try moving that landing, or adding a second landing at that end."
  } else {
    "It covers both {names}. Try moving one of them."
  }
}

fn advice(entry: Entry) -> Text {
  at_ends = End.all.filter_map(end => advice_at(end, entry.hazard))
  if not at_ends.is_empty() { return at_ends.join(" ") }

  if planning.unavoidable.has(entry.position) {
    return "No route between these landings can avoid it."
  }

  match planning.widest_independent_km {
    none => "No independent pair was found."
    some(0) => "There's an independent pair if any gap will do."
    some(km) => "There's an independent pair at {km} km."
  }
}
