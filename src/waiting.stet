// Finds the bands that wait too near nervous horses. Two bands may wait side by side, but one that
// tunes up beside nervous horses is a danger.
import ./ceremony { Distance, Group }
import ./parking { Spot }
import ./spacing { Crowding }

// Returns the pairs that share a street and are under `wanted` apart, by their places in the
// column.
pub fn find_crowding(wanted: Distance, groups: [Group], spots: [Spot]) -> List<Crowding> {
  require spots.size == groups.size
  claim lists_crowding(wanted, groups, spots, result)

  var found = List<Crowding>()
  for behind in 0..groups.size {
    invariant spacing.has_no_repeats(found)

    for ahead in 0..behind {
      invariant every pair in found {
        pair.behind < behind or (pair.behind == behind and pair.ahead < ahead)
      }

      invariant every b in 0..behind {
        every a in 0..b { is_listed_if_close(wanted, groups, spots, found, a, b) }
      }

      if spots[ahead].street != spots[behind].street { continue }
      distance = spots[behind].depth - spots[ahead].depth - groups[ahead].length
      if distance < wanted and spacing.is_frightening(groups[ahead], groups[behind]) {
        found.push(Crowding { ahead, behind, distance, wanted })
      }
    }
  }

  found
}

// The list has just the pairs that are too close, each once and with its true distance.
pub spec fn lists_crowding(wanted: Int, groups: [Group], spots: [Spot], found: [Crowding]) -> Bool {
  spacing.has_no_repeats(found)
    and (every pair in found {
      pair.ahead < pair.behind < groups.size
        and is_too_close(wanted, groups, spots, pair.ahead, pair.behind)
        and pair.distance == meters_between(groups, spots, pair.ahead, pair.behind)
    })
    and (every behind in 0..groups.size {
      every ahead in 0..behind {
        is_listed_if_close(wanted, groups, spots, found, ahead, behind)
      }
    })
}

spec fn meters_between(groups: [Group], spots: [Spot], ahead: Int, behind: Int) -> Int {
  spots[behind].depth - (spots[ahead].depth + groups[ahead].length)
}

spec fn is_too_close(wanted: Int, groups: [Group], spots: [Spot], ahead: Int, behind: Int) -> Bool {
  (groups[ahead].kind == :band or groups[behind].kind == :band)
    and (groups[ahead].is_nervous or groups[behind].is_nervous)
    and spots[ahead].street == spots[behind].street
    and meters_between(groups, spots, ahead, behind) < wanted
}

spec fn is_listed_if_close(
  wanted: Int,
  groups: [Group],
  spots: [Spot],
  found: [Crowding],
  ahead: Int,
  behind: Int,
) -> Bool {
  not is_too_close(wanted, groups, spots, ahead, behind)
    or found.any(pair => pair.ahead == ahead and pair.behind == behind)
}
