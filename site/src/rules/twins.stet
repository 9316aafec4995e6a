// Hazards of one kind with the same name are twins. They're one hazard, even if they lie apart.
import json
import unicode
import ./chart { Chart, Hazard, HazardKind }
import ./grid { Square }

// Capitals, and spaces at either end, don't make a name a different one.
fn identity(hazard: Hazard) -> (HazardKind, Text) { (hazard.kind, unicode.name_key(hazard.name)) }

pub spec fn are_twins(a: Hazard, b: Hazard) -> Bool {
  a.kind == b.kind and unicode.name_key(a.name) == unicode.name_key(b.name)
}

spec fn are_distinct(hazards: [Hazard]) -> Bool {
  every later in 0..hazards.size {
    every earlier in 0..later { not are_twins(hazards[earlier], hazards[later]) }
  }
}

// The page only shows and judges a chart of this type.
pub type Joined = Chart where has_no_twins(it.hazards)

fn has_no_twins(hazards: [Hazard]) -> Bool {
  claim result == are_distinct(hazards)

  var seen = Set<(HazardKind, Text)>()
  for hazard in hazards {
    if not seen.add(identity(hazard)) { return false }
  }

  true
}

// Whether each square of each of `parts` is in a hazard of the same kind and name in `wholes`.
spec fn lie_within(parts: [Hazard], wholes: [Hazard]) -> Bool {
  every part in parts {
    every square: Square {
      if part.area.has(square) {
        any whole in wholes { are_twins(part, whole) and whole.area.has(square) }
      }
    }
  }
}

spec fn has_a_twin(hazards: [Hazard], at: Int) -> Bool {
  require 0 <= at < hazards.size

  any i, other in hazards { i != at and are_twins(hazards[at], other) }
}

// Makes each set of twins one hazard, in the place of the earliest and with its spelling.
pub fn join(sea: Chart) -> Chart {
  claim are_distinct(result.hazards)

  // No painted square is lost, and none is added.
  claim lie_within(sea.hazards, result.hazards) and lie_within(result.hazards, sea.hazards)

  // Nothing else changes.
  claim identical(result, Chart { ..sea, hazards: result.hazards })
  claim every i, hazard in sea.hazards {
    has_a_twin(sea.hazards, i) or any kept in result.hazards { identical(kept, hazard) }
  }

  claim if are_distinct(sea.hazards) { identical(result, sea) }

  var hazards = List<Hazard>()
  for done, hazard in sea.hazards {
    invariant are_distinct(hazards)
    invariant lie_within(sea.hazards[..done], hazards)
    invariant lie_within(hazards, sea.hazards)
    invariant every kept in hazards {
      any earlier in sea.hazards[..done] { are_twins(kept, earlier) }
    }

    invariant every i in 0..done {
      has_a_twin(sea.hazards, i) or any kept in hazards { identical(kept, sea.hazards[i]) }
    }

    add(edit hazards, hazard)
  }

  Chart { ..sea, hazards }
}

fn add(edit hazards: List<Hazard>, more: Hazard) {
  claim if are_distinct(old hazards) { are_distinct(hazards) }
  claim if any twin in old hazards { are_twins(twin, more) } {
    hazards.size == (old hazards).size
  } else {
    identical(hazards, old hazards + [more])
  }

  claim every i, was in old hazards {
    are_twins(hazards[i], was) and (are_twins(was, more) or identical(hazards[i], was))
  }

  claim any whole in hazards {
    are_twins(whole, more) and every square: Square {
      if more.area.has(square) { whole.area.has(square) }
    }
  }

  claim every i, was in old hazards {
    every square: Square {
      (if was.area.has(square) { hazards[i].area.has(square) })
        and (if hazards[i].area.has(square) { was.area.has(square) or more.area.has(square) })
    }
  }

  wanted = identity(more)
  if hazards.find_where(it => identity(it) == wanted) is some(at) {
    hazards[at].area.add_all(more.area)
  } else {
    hazards.push(more)
  }
}

// A chart may have been saved before twins were joined.
pub fn read_chart(text: Str) -> Chart? { join(try json.try_decode<Chart>(text)) }
