// Chooses other streets when the first choice puts a band too near nervous horses, or when limits
// have left groups further from the start line than they need be.
import ../effort { Effort }
import ../parking { Spot }
import ../waiting
import ./assembly { Assembly }
import ./best_by_group
import ./best_by_street
import ./layout { Proposal }
import ./nearer_by_moves
import ./safer_by_annealing

pub data Parked {
  spots: List<Spot>,
  is_safest: Bool,  // false if there were too many choices to rule out safer streets
}

pub type Aim = safer | nearer

// Returns the best spots that the searches find for this aim, or else the same ones.
pub fn repark(assembly: Assembly, spots: [Spot], aim: Aim, effort: Effort) -> Parked {
  proved require parking.is_lined_up(assembly.groups, assembly.streets, spots)
  claim parking.is_lined_up(assembly.groups, assembly.streets, result.spots)
  claim total_cost(assembly, result.spots) <= total_cost(assembly, spots)

  // Nobody moves for the horses' sake unless that's safer, so spots that need no warning are kept.
  claim if aim == :safer {
    result.spots == spots or total_cost(assembly, result.spots) < total_cost(assembly, spots)
  }

  total = total_cost(assembly, spots)
  if aim == :safer and total == 0 { return Parked { spots: copy spots, is_safest: true } }

  var best = Proposal { assigned: spots.map(spot => spot.street), total }
  is_safest = match aim {
    :safer => look_for_safer(assembly, edit best, effort)
    :nearer => look_for_nearer(assembly, edit best, effort)
  }

  // The searches keep their own count of the cost, which isn't taken on trust.
  found = parking.line_up(assembly.groups, assembly.streets, best.assigned)
  new_total = total_cost(assembly, found)
  is_taken = new_total < total or (aim == :nearer and new_total == total)
  Parked { spots: if is_taken { found } else { copy spots }, is_safest }
}

// Returns whether streets that are safer still have been ruled out.
fn look_for_safer(assembly: Assembly, edit best: Proposal, effort: Effort) -> Bool {
  if best_by_group.find(assembly, :keep_first, edit best, effort.by_group_steps) { return true }
  safer_by_annealing.improve(assembly, edit best, effort.safer_steps_per_group)

  // A better total to beat prunes more of the search, so it may get further this time.
  best_by_group.find(assembly, :keep_first, edit best, effort.by_group_steps)
}

// Returns whether streets that are safer, or as safe and nearer still, have been ruled out.
fn look_for_nearer(assembly: Assembly, edit best: Proposal, effort: Effort) -> Bool {
  if best_by_group.find(assembly, :take_nearest, edit best, effort.by_group_steps) { return true }
  if best_by_street.find(assembly, edit best, effort.by_street_steps) { return true }
  nearer_by_moves.improve(assembly, edit best.assigned, effort.nearer_steps_per_group)
  false
}

fn total_cost(assembly: Assembly, spots: [Spot]) -> i128 {
  proved require parking.is_parked(assembly.groups, assembly.streets, spots)

  waiting.total_cost(assembly.wanted, assembly.groups, assembly.streets, spots)
}
