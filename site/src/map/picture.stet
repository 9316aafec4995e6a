// Everything on the chart, from the bottom up.
import ../state/board
import ../state/drill
import ../state/focus { Role }
import ../state/planning
import ./accident { Contacts, Damage, Shock }
import ./cables { Approach, Cable, LandingMark, NarrowestGap, Preview }
import ./labels
import ./seabed { ScaleBar, Seabed }
import ./zones { HazardLabel, HazardZone, ProtectedAreas }

var window_width = Window.size().0

pub live label_size = labels.size_for(@window_width)

task follow_window {
  loop {
    await Window.wait_for(["resize"])
    @window_width = Window.size().0
  }
}

pub view Picture() {
  live sites = labels.place(board.sea, planning.shown, @label_size)

  <Seabed sea={board.sea}/>
  <ProtectedAreas area={board.sea.protected}/>
  for i, hazard in board.sea.hazards key i {
    <HazardZone hazard={hazard} is_shared={planning.shown?.exposures.get(i) == :both}/>
  }
  if drill.accident is some(accident) { <Shock hazard={accident.hazard}/> }
  for i, landing in board.sea.landings() key i {
    <Approach landing={landing} km={board.sea.approach_km}/>
  }
  if planning.previewed is some(pair) { <Preview pair={pair}/> }
  if planning.shown is some(pair) {
    for role in Role.all.reversed() {
      <Cable route={role.route_in(pair)} role={role} is_cut={drill.accident?.cuts(role) == true}/>
    }
    for i, hazard in board.sea.hazards key i { <Contacts pair={pair} hazard={hazard}/> }
  }
  if @sites.gap is some(mark) { <NarrowestGap mark={mark} label_size={@label_size}/> }
  for i, hazard in board.sea.hazards key i {
    if @sites.hazards[i] is some(site) { <HazardLabel hazard={hazard} site={site}/> }
  }
  for i, landing in board.sea.landings() key i {
    <LandingMark landing={landing} name={@sites.landings[i]}/>
  }
  if planning.shown is some(pair) and drill.accident is some(accident) {
    <Damage pair={pair} accident={accident}/>
  }
  <ScaleBar/>
}
