// Hazards with different names stay separate, but two of one kind that meet may really be one.
import ./chart { Hazard }
import ./grid { Square }
import ./pair { Exposure }

// The positions of hazards that touch only the main route, and of those that touch only the backup,
// all of which meet each other.
pub data Meeting { on_main: List<Size>, on_backup: List<Size> }

pub fn list(hazards: [Hazard], exposures: [Exposure]) -> List<Meeting> {
  require exposures.size == hazards.size

  var meetings = List<Meeting>(), seen = Set<Size>()
  for first, exposure in exposures {
    if exposure != :main or seen.has(first) { continue }
    group = all_that_meet(hazards, first).sorted()
    seen.extend(group)
    on_backup = group.filter(it => exposures[it] == :backup)
    if on_backup.is_empty() { continue }
    meetings.push(Meeting { on_main: group.filter(it => exposures[it] == :main), on_backup })
  }

  meetings
}

// One hazard, and those of its kind that it meets, directly or through others of that kind.
fn all_that_meet(hazards: [Hazard], first: Size) -> List<Size> {
  var group: List<Size> = [first], others = List<Size>(), done = 0
  for position, other in hazards {
    if position != first and other.kind == hazards[first].kind { others.push(position) }
  }

  // Each round takes in the hazards that touch those of the rounds before it.
  var is_reached = List.filled(grid.square_count, false)
  while done < group.size and not others.is_empty() {
    for member in group[done..] { mark_with_border(edit is_reached, hazards[member].area) }
    done = group.size
    group.append(others.filter(it => hazards[it].area.any(square => is_reached[square.index()])))
    others.retain(it => not group[done..].has(it))
  }

  group
}

// Marks an area, and the squares that touch it, even at a corner.
fn mark_with_border(edit marks: List<Bool>, area: Set<Square>) {
  for square in area {
    for y in max(square.y - 1, 0)..min(square.y + 2, grid.rows) {
      for x in max(square.x - 1, 0)..min(square.x + 2, grid.columns) {
        marks[y * grid.columns + x] = true
      }
    }
  }
}
