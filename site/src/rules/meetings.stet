// Hazards with different names stay separate, but two of one kind that meet may really be one.
import ./chart { Hazard }
import ./grid { Square }
import ./pair { Exposure }

// The positions of hazards that touch only the main route, and of those that touch only the backup,
// all of which meet each other.
pub data Meeting { on_main: List<Size>, on_backup: List<Size> }

pub fn list(hazards: [Hazard], exposures: [Exposure]) -> List<Meeting> {
  require exposures.size == hazards.size

  var meetings = List<Meeting>(), seen = Set<Size>()
  for first, exposure in exposures {
    if exposure != :main or seen.has(first) { continue }
    group = all_that_meet(hazards, first).sorted()
    seen.extend(group)
    on_backup = group.filter(it => exposures[it] == :backup)
    if on_backup.is_empty() { continue }
    meetings.push(Meeting { on_main: group.filter(it => exposures[it] == :main), on_backup })
  }

  meetings
}

// One hazard, and those of its kind that it meets, directly or through others of that kind.
fn all_that_meet(hazards: [Hazard], first: Size) -> List<Size> {
  var group: List<Size> = [first], done = 0
  while done < group.size {
    member = hazards[group[done]]
    reach = with_border(member.area)
    for position, other in hazards {
      if other.kind == member.kind and not group.has(position) and reach.has_any(other.area) {
        group.push(position)
      }
    }

    done += 1
  }

  group
}

// An area, and the squares that touch it, even at a corner.
fn with_border(area: Set<Square>) -> Set<Square> {
  var wider = Set<Square>()
  for square in area {
    for y in square.y - 1..=square.y + 1 {
      for x in square.x - 1..=square.x + 1 { wider.add(Square.of(x, y) else continue) }
    }
  }

  wider
}
