// Gives each group a spot in the street that was chosen for it. The groups come in marching order,
// and each street is filled from its junction back in that order, so nobody is ever blocked in.
import ./ceremony { Group, Street, meters_before }

// `depth` is how many meters the group's head is from the junction.
pub data Spot { street: Size, depth: Int }

pub type NoRoom =
  | group_too_long(name: Text, length: Int)
  | streets_too_short(needed: Int, available: Int)
  | no_way_to_share
  | gave_up

// Fails if the lengths alone show that there's no room.
pub fn check_lengths(groups: [Group], streets: [Street]) {
  // These two refusals are true as they're worded.
  claim if fails NoRoom.group_too_long(name, length) {
    (any group in groups { group.name == name and group.length == length })
      and every street in streets { street.length < length }
  }

  claim if fails NoRoom.streets_too_short(needed, available) {
    needed == groups.sum(group => group.length)
      and available == streets.sum(street => street.length)
      and needed > available
  }

  for group in groups {
    if streets.all(street => street.length < group.length) {
      fail NoRoom.group_too_long(group.name, group.length)
    }
  }

  lengths = groups.map(group => Int(group.length))
  rooms = streets.map(street => Int(street.length))
  if lengths.sum() > rooms.sum() { fail NoRoom.streets_too_short(lengths.sum(), rooms.sum()) }
}

pub spec fn is_lined_up(groups: [Group], streets: [Street], spots: [Spot]) -> Bool {
  is_parked(groups, streets, spots)
    and is_nose_to_tail(groups, spots)
    and is_closed_up(groups, spots)
    and overfills_no_street(groups, streets, spots)
}

// Each group is wholly inside a street, and wholly behind all there that march before it.
pub spec fn is_parked(groups: [Group], streets: [Street], spots: [Spot]) -> Bool {
  spots.size == groups.size
    and (every at, spot in spots {
      spot.street < streets.size
        and 0 <= spot.depth
        and spot.depth + groups[at].length <= streets[spot.street].length
    })
    and is_in_single_file(groups, spots)
}

pub spec fn is_in_single_file(groups: [Group], spots: [Spot]) -> Bool {
  every behind in 0..spots.size {
    every ahead in 0..behind {
      if spots[ahead].street == spots[behind].street {
        spots[ahead].depth + groups[ahead].length <= spots[behind].depth
      }
    }
  }
}

// The first group in a street waits at its junction, and each of the rest at the tail of another.
pub spec fn is_nose_to_tail(groups: [Group], spots: [Spot]) -> Bool {
  every at, spot in spots { is_at_a_tail(groups, spots[..at], spot.street, spot.depth) }
}

spec fn is_at_a_tail(groups: [Group], earlier: [Spot], street: Int, depth: Int) -> Bool {
  require earlier.size <= groups.size

  depth == 0 or any at, spot in earlier {
    spot.street == street and depth == spot.depth + groups[at].length
  }
}

// No street holds more meters of procession than it has.
pub spec fn overfills_no_street(groups: [Group], streets: [Street], spots: [Spot]) -> Bool {
  every index, street in streets { meters_in(index, groups, spots) <= street.length }
}

spec fn meters_in(street: Int, groups: [Group], spots: [Spot]) -> Int {
  require spots.size <= groups.size

  last = spots.last() else return 0
  rest = spots[..spots.size - 1]
  meters_in(street, groups, rest) + if last.street == street { groups[rest.size].length } else { 0 }
}

// Two groups in a street are parted by no more than the groups that march between them.
pub spec fn is_closed_up(groups: [Group], spots: [Spot]) -> Bool {
  every behind in 0..spots.size {
    every ahead in 0..behind {
      if spots[ahead].street == spots[behind].street {
        spots[behind].depth - spots[ahead].depth
          <= meters_before(groups, behind) - meters_before(groups, ahead)
      }
    }
  }
}

pub fn line_up(groups: [Group], streets: [Street], assigned: [Size]) -> List<Spot> {
  claim is_parked(groups, streets, result)
  claim is_nose_to_tail(groups, result)
  claim is_closed_up(groups, result)
  claim overfills_no_street(groups, streets, result)

  var spots = List<Spot>(), used = List.filled(streets.size, 0)
  for at, group in groups {
    invariant every ahead, spot in spots { spot.depth + groups[ahead].length <= used[spot.street] }
    invariant every index, each in streets {
      meters_in(index, groups, spots) == used[index] and used[index] <= each.length
    }

    // Only groups that march after one are parked behind it.
    invariant every ahead, spot in spots {
      used[spot.street] - spot.depth <= meters_before(groups, at) - meters_before(groups, ahead)
    }

    // The next group in each street will wait at its junction, or at a tail.
    invariant every index in 0..streets.size { is_at_a_tail(groups, spots, index, used[index]) }

    street = assigned[at]
    spots.push(Spot { street, depth: used[street] })
    used[street] += group.length
    if used[street] > streets[street].length { panic("a street has room for its groups") }
  }

  spots
}
