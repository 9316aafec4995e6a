// Names for new hazards, so that each can be told from the others before anyone renames it.
import unicode
import ../rules/chart { Hazard, HazardKind }

const birds: List<Text> = [
  "Petrel", "Gannet", "Skua", "Fulmar", "Puffin", "Curlew", "Eider", "Shag", "Auk", "Dunlin",
  "Plover",
]

table suffix(kind: HazardKind) -> Str {
  :anchorage => "Roads"
  :trawling  => "Bank"
  :landslide => "Slide"
  :fault     => "Fault"
}

pub fn unused(hazards: [Hazard], kind: HazardKind) -> Text {
  claim every hazard in hazards { unicode.name_key(hazard.name) != unicode.name_key(result) }

  taken = hazards.map(hazard => unicode.name_key(hazard.name))
  var attempt = hazards.size
  loop {
    round = attempt / birds.size
    number = if round == 0 { "" } else { " {round + 1}" }
    name = "{birds[attempt % birds.size]} {suffix(kind)}{number}"
    if not taken.has(unicode.name_key(name)) { return name }
    attempt += 1
  }
}
