// Says whether the pair is independent and what it costs, or else why there's no pair.
import icons { Icon }
import ../rules/chart { Chart, End, Station, least_approach_km }
import ../rules/meetings
import ../rules/pair { Pair }
import ../rules/separation
import ../state/board
import ../state/lengths
import ../state/planning
import ../wording

pub view Verdict() {
  <section class="verdict" aria-label="Verdict" data-seeking={planning.is_seeking}>
    if planning.shown is some(pair) {
      <Independence pair={pair}/>
      <Meetings pair={pair}/>
      <Figures pair={pair}/>
      <OwnGap pair={pair}/>
      <EdgeGap pair={pair}/>
      if not pair.keeps(planning.wanted_km) { <Hint/> }
      if board.sea.has_second_landing() {
        for end in End.all { <Landfall pair={pair} end={end}/> }
      }
    } else if planning.is_seeking {
      <div class="headline" role="status">
        <h2><Icon name={icons.radar}/>"Seeking routes…"</h2>
      </div>
    } else {
      <div class="headline bad" role="status">
        <h2><Icon name={icons.ban}/>"No route"</h2>
        <p>{why_no_route(board.sea, planning.cut_off)}</p>
      </div>
    }
  </section>
}

// This names no landing that has a way to the other end.
fn why_no_route(sea: Chart, cut_off: [Station]) -> Text {
  adrift =
    Station.all.filter(it => sea.square_of(it) is some(square) and not sea.has_room(it, square))
  if sea.has_second_landing() {
    remedy: Text = if adrift.is_empty() {
      "Open a passage through the land or protected areas, or move a landing."
    } else {
      lack_a_shore(sea, adrift)
    }

    "{have(sea, cut_off)} no way to the other end. {remedy}"
  } else if adrift.first() is some(station) {
    lack_a_shore(sea, [station])
  } else {
    "Land or protected areas close every way from {sea.start.name} to {sea.finish.name}. Open a "
      + "passage, or move a landing."
  }
}

fn lack_a_shore(sea: Chart, stations: [Station]) -> Text {
  "{have(sea, stations)} no open shore to land on. Paint some land with water beside it."
}

// As in "West has", or "West and East have".
fn have(sea: Chart, stations: [Station]) -> Text {
  names = stations.filter_map(it => sea.landing(it)?.name)
  "{wording.list(names)} {if names.size == 1 { "has" } else { "have" }}"
}

view Independence(pair: Pair) {
  <div
    class="headline"
    class.good={pair.is_independent()}
    class.bad={not pair.is_independent()}
    role="status"
  >
    if pair.is_independent() {
      <h2><Icon name={icons.shield_check}/>"Independent"</h2>
      if board.sea.hazards.is_empty() {
        <p>"But no hazards are painted yet. Add some to put the pair to the test."</p>
      } else {
        <p>"No single painted hazard touches both routes."</p>
      }
    } else {
      <h2><Icon name={icons.triangle_alert}/>"Not independent"</h2>
      <p>
        "{wording.list(shared_names(pair))} could {if pair.shared_count() > 1 { "each " } else { "" }}cut both routes."
      </p>
    }
  </div>
}

fn shared_names(pair: Pair) -> List<Text> {
  var names = List<Text>()
  for i, hazard in board.sea.hazards {
    if pair.exposures.get(i) == :both { names.push(hazard.name) }
  }

  names
}

view Meetings(pair: Pair) {
  for i, meeting in meetings.list(board.sea.hazards, pair.exposures) key i {
    <p class="meeting warning">
      "{names_at(meeting.on_main)}, on the main route, "
      if meeting.on_main.size == 1 { "meets " } else { "meet " }
      "{names_at(meeting.on_backup)}, on the backup. "
      "If they're really one hazard, giving them one name joins them."
    </p>
  }
}

fn names_at(positions: [Size]) -> Text {
  wording.list(positions.map(it => board.sea.hazards[it].name))
}

view Figures(pair: Pair) {
  live main = lengths.unit.nearest(pair.main.length)
  live backup = lengths.unit.nearest(pair.backup.length)

  <dl class="figures">
    <div class="main">
      <dt>"Main"</dt>
      <dd>{wording.length(@main, lengths.unit)}</dd>
      <dd>{wording.dollars(pair.main.price())}</dd>
    </div>
    <div class="backup">
      <dt>"Backup"</dt>
      <dd>{wording.length(@backup, lengths.unit)}</dd>
      <dd>{wording.dollars(pair.backup.price())}</dd>
    </div>
    <div class="sum">
      <dt>"Both"</dt>
      <dd>{wording.length(@main + @backup, lengths.unit)}</dd>
      <dd>{wording.dollars(pair.price())}</dd>
    </div>
  </dl>
}

// The gap that counts for a separation.
view OwnGap(pair: Pair) {
  live km = pair.gap.whole_km()
  live falls_short = not pair.keeps(planning.wanted_km)

  <p class="apart" class.warning={@falls_short}>
    if pair.span == :all_the_way and @km == 0 {
      "The landings are too close for both routes to leave the shore approaches, so nothing keeps them apart."
    } else {
      if @falls_short { "No pair {planning.wanted_km} km apart was found. " }
      if @km == 0 {
        "These run side by side in places, even offshore."
      } else if pair.span == :offshore {
        "Offshore, these stay at least {@km} km apart."
      } else {
        "These stay at least {@km} km apart all the way."
      }
    }
  </p>
}

view EdgeGap(pair: Pair) {
  if pair.km_apart_at_edge(board.sea) is some(km) {
    <p class="edge" class.warning={km == 0}>
      "At the edge of an approach, "
      if km == 0 { "they run side by side in places." } else { "they stay at least {km} km apart." }
    </p>
  }
}

// What happens inside one end's approach circles.
view Landfall(pair: Pair, end: End) {
  live names = board.sea.landings_at(end).map(it => it.name)

  if @names.size == 1 {
    <p class="landfall">"Both cables share the landing at {@names[0]}."</p>
  } else {
    km = pair.km_apart_at(board.sea, end)
    <p class="landfall" class.warning={km == 0}>
      "Near {wording.list(@names)}, "
      if km == 0 {
        "the cables run side by side in places."
      } else {
        "the cables stay at least {km} km apart."
      }
    </p>
  }
}

view Hint() {
  if hint(board.sea, planning.wanted_km) is some(words) { <p class="hint">{words}</p> }
}

// The shore approach is often why a separation isn't found.
fn hint(sea: Chart, wanted_km: u8) -> Text? {
  if separation.approaches_overlap(sea) {
    if sea.approach_km > least_approach_km {
      "The approach circles overlap. Try moving a landing, or a smaller approach. The approach is set under Landings."
    } else {
      "The approach circles overlap. Try moving a landing. The approach is set under Landings, and is already at its least."
    }
  } else if wanted_km >= 2 * sea.approach_km {
    "The cables have too little room to part near the shore. Try a larger approach. The approach is set under Landings."
  } else {
    none
  }
}
