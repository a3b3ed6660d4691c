// Finds the bands and nervous horses that come too close before both have joined the column. Two
// bands may wait side by side, but one that plays or tunes up beside nervous horses is a danger.
import ./ceremony { Distance, Group, Street }
import ./pairs { Crowding }
import ./parking { Spot }

// Returns each pair whose earlier group waits or passes under `wanted` from the later one's spot,
// by their places in the column.
pub fn find_crowding(
  wanted: Distance,
  groups: [Group],
  streets: [Street],
  spots: [Spot],
) -> List<Crowding> {
  require spots.size == groups.size
  proved require every spot in spots { spot.street < streets.size }
  claim lists_crowding(wanted, groups, streets, spots, result)

  var found = List<Crowding>()
  for behind in 0..groups.size {
    invariant pairs.has_no_repeats(found)

    for ahead in 0..behind {
      invariant every pair in found {
        pair.behind < behind or (pair.behind == behind and pair.ahead < ahead)
      }

      invariant every b in 0..behind {
        every a in 0..b {
          is_listed_if_close(wanted, groups, streets, spots, found, a, b)
        }
      }

      if not pairs.is_frightening(groups[ahead], groups[behind]) { continue }
      distance = closest_approach(streets, spots[ahead], groups[ahead].length, spots[behind])
      if distance < wanted { found.push(Crowding { ahead, behind, distance, wanted }) }
    }
  }

  found
}

// Adds up the squares of the meters that those pairs lack.
pub fn total_cost(wanted: Distance, groups: [Group], streets: [Street], spots: [Spot]) -> i128 {
  require spots.size == groups.size
  proved require every spot in spots { spot.street < streets.size }

  find_crowding(wanted, groups, streets, spots).sum(pair => i128(pairs.cost(wanted, pair.distance)))
}

// Returns the meters of road between a spot and a group of this length that leaves ahead of it.
pub fn closest_approach(streets: [Street], ahead: Spot, length: Int, behind: Spot) -> Int {
  if ahead.street == behind.street { return behind.depth - ahead.depth - length }

  // The group marches past the end of the spot's street, unless it joins the route further on.
  behind.depth + max(streets[behind.street].junction - streets[ahead.street].junction, 0)
}

// The list has just the pairs that are too close, each once and with its true distance.
pub spec fn lists_crowding(
  wanted: Int,
  groups: [Group],
  streets: [Street],
  spots: [Spot],
  found: [Crowding],
) -> Bool {
  pairs.has_no_repeats(found)
    and (every pair in found {
      pair.ahead < pair.behind < groups.size
        and is_too_close(wanted, groups, streets, spots, pair.ahead, pair.behind)
        and pair.distance == meters_between(groups, streets, spots, pair.ahead, pair.behind)
    })
    and (every behind in 0..groups.size {
      every ahead in 0..behind {
        is_listed_if_close(wanted, groups, streets, spots, found, ahead, behind)
      }
    })
}

spec fn meters_between(
  groups: [Group],
  streets: [Street],
  spots: [Spot],
  ahead: Int,
  behind: Int,
) -> Int {
  (a, b) = (spots[ahead], spots[behind])
  if a.street == b.street { return b.depth - (a.depth + groups[ahead].length) }

  // The earlier group is nearest at the junction where their ways meet.
  meeting = min(streets[a.street].junction, streets[b.street].junction)
  b.depth + streets[b.street].junction - meeting
}

spec fn is_too_close(
  wanted: Int,
  groups: [Group],
  streets: [Street],
  spots: [Spot],
  ahead: Int,
  behind: Int,
) -> Bool {
  (groups[ahead].kind == :band or groups[behind].kind == :band)
    and (groups[ahead].is_nervous or groups[behind].is_nervous)
    and meters_between(groups, streets, spots, ahead, behind) < wanted
}

spec fn is_listed_if_close(
  wanted: Int,
  groups: [Group],
  streets: [Street],
  spots: [Spot],
  found: [Crowding],
  ahead: Int,
  behind: Int,
) -> Bool {
  not is_too_close(wanted, groups, streets, spots, ahead, behind)
    or found.any(pair => pair.ahead == ahead and pair.behind == behind)
}
