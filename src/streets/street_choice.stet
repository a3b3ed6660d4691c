// Chooses where each group waits. This says which search runs when, and each of the searches is
// named for what it finds: room for every group, safer streets for the horses, streets nearer the
// start line, or the very best.
import ../ceremony { Ceremony, with_calm_horses }
import ../effort { Effort }
import ../indexes { indexes_below }
import ../limits
import ../ordering { Choice }
import ../parking { NoRoom, Spot }
import ../waiting
import ./assembly { Assembly }
import ./best_by_group
import ./best_by_street
import ./layout { Proposal }
import ./nearer_by_moves
import ./room_by_packing
import ./room_by_turns
import ./safer_by_annealing
import ./safer_by_swaps

pub data Parked {
  spots: List<Spot>,  // in marching order
  is_safest: Bool,    // false if there were too many choices to rule out safer streets
}

pub fn choose(ceremony: Ceremony, choice: Choice, effort: Effort) -> Parked {
  claim if succeeds {
    parking.is_lined_up(ceremony.groups_in(choice.order), ceremony.streets, result.spots)
      and limits.keeps_limits(ceremony, choice.order, result.spots.map(spot => spot.street))
  }

  assembly = Assembly.new(ceremony, choice.order)
  var parked = repark(assembly, park(ceremony, choice, assembly, effort), :safer, effort)

  // Limits can leave groups further from the start line than they need be.
  if not assembly.parties.are_free() {
    nearer = repark(assembly, parked.spots, :nearer, effort)
    parked = Parked { spots: nearer.spots, is_safest: parked.is_safest or nearer.is_safest }
  }

  if not limits.are_kept(ceremony, choice.order, parked.spots.map(spot => spot.street)) {
    panic("the chosen streets keep the limits")
  }

  parked
}

// Makes the first choice of streets, by the quickest search that finds room.
pub fn park(ceremony: Ceremony, choice: Choice, assembly: Assembly, effort: Effort) -> List<Spot> {
  claim if succeeds {
    parking.is_lined_up(assembly.groups, assembly.streets, result)
  }

  Assembly { groups, streets, parties, .. } = assembly
  var assigned = room_by_turns.fill(assembly, indexes_below(groups.size))
    else pack(assembly, effort)
    else fill_in_another_order(ceremony, choice, assembly, effort)
    else fail NoRoom.gave_up
  if parties.are_free() {
    safer_by_swaps.part_bands_from_horses(groups, streets, edit assigned)
  }

  parking.line_up(groups, streets, assigned)
}

// Returns each group's street, or none if the search gives up.
fn pack(assembly: Assembly, effort: Effort) -> List<Size>? {
  parties = assembly.parties
  lengths = parties.all.map(party => party.length)
  rooms = assembly.streets.map(street => Int(street.length))
  packing = if parties.are_free() {
    room_by_packing.pack(lengths, rooms, none, effort)
  } else {
    room_by_packing.pack(lengths, rooms, parties.all.map(party => party.may_use), effort)
  }

  match packing {
    :packed(homes) => parties.spread(homes)
    :impossible => fail NoRoom.no_way_to_share
    :undecided => none
  }
}

// Streets that are too tight to search may still fill exactly in an order that the groups would
// have marched in, had less been done for the horses. So this tries the compromise between horses
// and bands, and then does just what would be done with every horse calm. Nervous horses therefore
// never cost a ceremony its plan. Packing needn't be tried again for calm ones, since it goes by
// lengths and limits alone, in whatever order they come.
fn fill_in_another_order(
  ceremony: Ceremony,
  choice: Choice,
  assembly: Assembly,
  effort: Effort,
) -> List<Size>? {
  assigned = room_by_turns.fill(assembly, choice.places_of(choice.compromise))
  if assigned is not none or not ceremony.groups.any(group => group.is_nervous) { return assigned }

  calm_ceremony = Ceremony { ..ceremony, groups: with_calm_horses(ceremony.groups) }
  calm_assembly = Assembly { ..assembly, groups: with_calm_horses(assembly.groups) }
  room_by_turns.fill(calm_assembly, choice.places_of(ordering.choose(calm_ceremony, effort).order))
}

pub type Aim = safer | nearer

// Returns the best spots that the searches find for this aim, or else the same ones.
pub fn repark(assembly: Assembly, spots: [Spot], aim: Aim, effort: Effort) -> Parked {
  proved require parking.is_lined_up(assembly.groups, assembly.streets, spots)
  claim parking.is_lined_up(assembly.groups, assembly.streets, result.spots)
  claim total_cost(assembly, result.spots) <= total_cost(assembly, spots)

  // Nobody moves for the horses' sake unless that's safer, so spots that need no warning are kept.
  claim if aim == :safer {
    result.spots == spots or total_cost(assembly, result.spots) < total_cost(assembly, spots)
  }

  total = total_cost(assembly, spots)
  if aim == :safer and total == 0 { return Parked { spots: copy spots, is_safest: true } }

  var best = Proposal { assigned: spots.map(spot => spot.street), total }
  is_safest = match aim {
    :safer => look_for_safer(assembly, edit best, effort)
    :nearer => look_for_nearer(assembly, edit best, effort)
  }

  // The searches keep their own count of the cost, which isn't taken on trust.
  found = parking.line_up(assembly.groups, assembly.streets, best.assigned)
  new_total = total_cost(assembly, found)
  is_taken = new_total < total or (aim == :nearer and new_total == total)
  Parked { spots: if is_taken { found } else { copy spots }, is_safest }
}

// Returns whether streets that are safer still have been ruled out.
fn look_for_safer(assembly: Assembly, edit best: Proposal, effort: Effort) -> Bool {
  if best_by_group.find(assembly, :keep_first, edit best, effort.by_group_steps) { return true }
  safer_by_annealing.improve(assembly, edit best, effort.safer_steps_per_group)

  // A better total to beat prunes more of the search, so it may get further this time.
  best_by_group.find(assembly, :keep_first, edit best, effort.by_group_steps)
}

// Returns whether streets that are safer, or as safe and nearer still, have been ruled out.
fn look_for_nearer(assembly: Assembly, edit best: Proposal, effort: Effort) -> Bool {
  if best_by_group.find(assembly, :take_nearest, edit best, effort.by_group_steps) { return true }
  if best_by_street.find(assembly, edit best, effort.by_street_steps) { return true }
  nearer_by_moves.improve(assembly, edit best.assigned, effort.nearer_steps_per_group)
  false
}

fn total_cost(assembly: Assembly, spots: [Spot]) -> i128 {
  proved require parking.is_parked(assembly.groups, assembly.streets, spots)

  waiting.total_cost(assembly.wanted, assembly.groups, assembly.streets, spots)
}
