import ../testing/models { model_fits }
import ../testing/parades { parade }
import ../testing/samples { band, lengths_of, nervous_horses, park_untied, rooms_of, street }

// Counts the pairs of a band and nervous horses that share a street.
fn model_clashes(groups: [Group], assigned: [Size]) -> Int {
  var count = 0
  for i, a in groups {
    for j, b in groups {
      if a.kind == :band and b.is_nervous and assigned[i] == assigned[j] { count += 1 }
    }
  }

  count
}

// Returns every choice of streets that's one move or one swap away.
fn neighbors(assigned: [Size], streets: Size) -> List<List<Size>> {
  var all = List<List<Size>>()
  for mover in 0..assigned.size {
    for to in 0..streets {
      var moved = copy assigned
      moved[mover] = to
      all.push(moved)
    }

    for partner in 0..mover {
      var swapped = copy assigned
      swapped.swap(mover, partner)
      all.push(swapped)
    }
  }

  all
}

test "a band moves to a street that has room, with nobody to swap with" {
  var assigned: List<Size> = [0, 0]
  streets = [street("X", 20), street("Y", 10)]
  part_bands_from_horses([band("B"), nervous_horses("H")], streets, edit assigned)
  expect assigned == [1, 0]
}

test "once the groups are parked, no move or swap would part more bands from horses" (seed: u32) {
  ceremony = parade(seed, most_groups: 12, most_streets: 4)
  (groups, streets) = (ceremony.groups, ceremony.streets)
  assigned = park_untied(groups, streets).map(spot => spot.street)
  for other in neighbors(assigned, streets.size) {
    expect not model_fits(lengths_of(groups), rooms_of(streets), other)
      or model_clashes(groups, other) >= model_clashes(groups, assigned)
  }
}
