// What the searches for room by jostling and by trading share. Both begin with every group in some
// street, and work until none is overfull.

// A street's groups. It may hold too much for now, in which case its room is negative.
pub data Load { groups: List<Size> = [], room: Int }

pub fn overflow(room: Int) -> Int { max(-room, 0) }

// Returns each group's street, given each street's load.
pub fn assigned_by(loads: [Load]) -> List<Size> {
  var assigned = List.filled(loads.sum(load => load.groups.size), Size(0))
  for street, load in loads {
    for group in load.groups { assigned[group] = street }
  }

  assigned
}
