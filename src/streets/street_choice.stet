// Chooses other streets when the first choice puts a band too near nervous horses, or when limits
// have left groups further from the start line than they need be.
import ../ceremony { Distance, Group, Street }
import ../effort { Effort }
import ../parking { Spot }
import ../waiting
import ./best_by_group
import ./best_by_street
import ./layout { Proposal }
import ./nearer_by_moves
import ./parties { Parties }
import ./safer_by_annealing

pub data Parked {
  spots: List<Spot>,
  is_safest: Bool,  // false if there were too many choices to rule out safer streets
}

// Returns the spots that were found to need the least costly warnings.
pub fn make_safer(
  wanted: Distance,
  groups: [Group],
  streets: [Street],
  parties: Parties,
  spots: [Spot],
  effort: Effort,
) -> Parked {
  proved require parking.is_lined_up(groups, streets, spots)
  claim parking.is_lined_up(groups, streets, result.spots)

  // Nobody moves unless that's safer for the horses, so spots that need no warning are kept.
  claim result.spots == spots
    or waiting.total_cost(wanted, groups, streets, result.spots)
      < waiting.total_cost(wanted, groups, streets, spots)

  total = waiting.total_cost(wanted, groups, streets, spots)
  if total == 0 { return Parked { spots: copy spots, is_safest: true } }

  var best = Proposal { assigned: spots.map(spot => spot.street), total }
  var is_safest = best_by_group.find(
    wanted,
    groups,
    streets,
    parties,
    :keep_first,
    edit best,
    effort.by_group_steps,
  )
  if not is_safest {
    safer_by_annealing.improve(
      wanted,
      groups,
      streets,
      parties,
      edit best,
      effort.safer_steps_per_group,
    )

    // A better total to beat prunes more of the search, so it may get further this time.
    is_safest = best_by_group.find(
      wanted,
      groups,
      streets,
      parties,
      :keep_first,
      edit best,
      effort.by_group_steps,
    )
  }

  found = parking.line_up(groups, streets, best.assigned)
  is_safer = waiting.total_cost(wanted, groups, streets, found) < total
  Parked { spots: if is_safer { found } else { copy spots }, is_safest }
}

// Returns spots that are at least as safe, and as near the start line as were found.
pub fn draw_nearer(
  wanted: Distance,
  groups: [Group],
  streets: [Street],
  parties: Parties,
  spots: [Spot],
  effort: Effort,
) -> Parked {
  proved require parking.is_lined_up(groups, streets, spots)
  claim parking.is_lined_up(groups, streets, result.spots)
  claim waiting.total_cost(wanted, groups, streets, result.spots)
    <= waiting.total_cost(wanted, groups, streets, spots)

  total = waiting.total_cost(wanted, groups, streets, spots)
  var best = Proposal { assigned: spots.map(spot => spot.street), total }
  is_best = best_by_group.find(
    wanted,
    groups,
    streets,
    parties,
    :take_nearest,
    edit best,
    effort.by_group_steps,
  ) or best_by_street.find(wanted, groups, streets, parties, edit best, effort.by_street_steps)
  if not is_best {
    nearer_by_moves.improve(
      wanted,
      groups,
      streets,
      parties,
      edit best.assigned,
      effort.nearer_steps_per_group,
    )
  }

  found = parking.line_up(groups, streets, best.assigned)
  is_as_safe = waiting.total_cost(wanted, groups, streets, found) <= total
  Parked { spots: if is_as_safe { found } else { copy spots }, is_safest: is_best }
}
