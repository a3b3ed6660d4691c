// Chooses other streets when the first choice puts a band too near nervous horses, or when limits
// have left groups further from the start line than they need be.
import ./ceremony { Distance, Group, Street, nearest_first }
import ./dealing
import ./effort { Effort }
import ./layout { Layout, Proposal }
import ./parking { Spot }
import ./parties { Parties }
import ./shunting
import ./waiting

pub data Outcome {
  spots: List<Spot>,
  is_safest: Bool,  // false if there were too many choices to rule out safer streets
}

// What a search does with streets that are just as safe as the best so far.
type Ties = keep_first | take_nearest

// Returns the spots that were found to need the least costly warnings.
pub fn improve(
  wanted: Distance,
  groups: [Group],
  streets: [Street],
  parties: Parties,
  spots: [Spot],
  effort: Effort,
) -> Outcome {
  proved require parking.is_lined_up(groups, streets, spots)
  claim parking.is_lined_up(groups, streets, result.spots)

  // Nobody moves unless that's safer for the horses, so spots that need no warning are kept.
  claim result.spots == spots
    or waiting.total_cost(wanted, groups, streets, result.spots)
      < waiting.total_cost(wanted, groups, streets, spots)

  total = waiting.total_cost(wanted, groups, streets, spots)
  if total == 0 { return Outcome { spots: copy spots, is_safest: true } }

  var best = Proposal { assigned: spots.map(spot => spot.street), total }
  var is_safest = try_every_street(wanted, groups, streets, parties, :keep_first, edit best, effort)
  if not is_safest {
    shunting.improve(wanted, groups, streets, parties, edit best, effort.shunting_steps)

    // A better total to beat prunes more of the search, so it may get further this time.
    is_safest = try_every_street(wanted, groups, streets, parties, :keep_first, edit best, effort)
  }

  found = parking.line_up(groups, streets, best.assigned)
  is_safer = waiting.total_cost(wanted, groups, streets, found) < total
  Outcome { spots: if is_safer { found } else { copy spots }, is_safest }
}

// Returns spots that are at least as safe, and as near the start line as were found.
pub fn draw_nearer(
  wanted: Distance,
  groups: [Group],
  streets: [Street],
  parties: Parties,
  spots: [Spot],
  effort: Effort,
) -> Outcome {
  proved require parking.is_lined_up(groups, streets, spots)
  claim parking.is_lined_up(groups, streets, result.spots)
  claim waiting.total_cost(wanted, groups, streets, result.spots)
    <= waiting.total_cost(wanted, groups, streets, spots)

  total = waiting.total_cost(wanted, groups, streets, spots)
  var best = Proposal { assigned: spots.map(spot => spot.street), total }
  is_best = try_every_street(wanted, groups, streets, parties, :take_nearest, edit best, effort)
    or dealing.find_best(wanted, groups, streets, parties, edit best, effort.dealing_steps)
  if not is_best {
    shunting.move_nearer(wanted, groups, streets, parties, edit best.assigned)
  }

  found = parking.line_up(groups, streets, best.assigned)
  is_as_safe = waiting.total_cost(wanted, groups, streets, found) <= total
  Outcome { spots: if is_as_safe { found } else { copy spots }, is_safest: is_best }
}

// Improves on `best` if it can, and returns false if the steps ran out first. Earlier groups try
// the streets nearer the start line first.
fn try_every_street(
  wanted: Distance,
  groups: [Group],
  streets: [Street],
  parties: Parties,
  ties: Ties,
  edit best: Proposal,
  effort: Effort,
) -> Bool {
  var layout = Layout.new(wanted, groups, streets), steps_left = effort.reparking_steps
  park_rest(edit layout, parties, ties, nearest_first(streets), 0, 0, edit steps_left, edit best)
}

// The groups before `place` are parked, at a cost of `total`.
fn park_rest(
  edit layout: Layout,
  parties: Parties,
  ties: Ties,
  choices: [Size],
  place: Size,
  total: i128,
  edit steps_left: Int,
  edit best: Proposal,
) -> Bool {
  // More groups can only add cost, so a beginning that's already no better is dropped.
  if total > best.total { return true }
  if total == best.total and (ties == :keep_first or layout.is_further_back(place, best)) {
    return true
  }

  if place == layout.groups.size {
    found = Proposal { assigned: layout.assigned(), total }
    if found.is_preferred_to(best, layout.streets) { best = found }
    return true
  }

  party = parties.of(place)
  leader = party.members[0]
  for street in choices {
    if not party.may_use[street] or (leader < place and street != layout.spots[leader].street) {
      continue
    }

    steps_left -= layout.groups.size
    if steps_left < 0 { return false }
    if layout.rooms[street] < layout.groups[place].length { continue }

    extended = total + layout.push(place, street)
    is_finished = park_rest(
      edit layout,
      parties,
      ties,
      choices,
      place + 1,
      extended,
      edit steps_left,
      edit best,
    )
    layout.pop(place)
    if not is_finished { return false }
  }

  true
}
