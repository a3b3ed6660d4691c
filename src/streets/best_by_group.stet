// Finds the very best streets for a small ceremony, by trying every street for one group after
// another. It drops a beginning as soon as that's no better than the best so far.
import ../ceremony { nearest_first }
import ./assembly { Assembly }
import ./layout { Layout, Proposal }
import ./parties { Parties }

// What a search does with streets that are just as safe as the best so far.
pub type Ties = keep_first | take_nearest

type Search {
  layout: Layout,
  parties: read Parties,
  ties: Ties,
  choices: [Size],  // Earlier groups try the streets nearer the start line first.
  steps_left: Int,
}

// Improves on `best` if it can, and returns false if the steps ran out first.
pub fn find(assembly: Assembly, ties: Ties, edit best: Proposal, steps: Int) -> Bool {
  choices = nearest_first(assembly.streets)
  var search = Search {
    layout: Layout.new(assembly),
    parties: assembly.parties,
    ties,
    choices,
    steps_left: steps,
  }

  search.park_rest(0, 0, edit best)
}

// The groups before `place` are parked, at a cost of `total`.
fn Search.park_rest(edit self, place: Size, total: i128, edit best: Proposal) -> Bool {
  // More groups can only add cost, so a beginning that's already no better is dropped.
  if total > best.total { return true }
  if total == best.total and (@ties == :keep_first or @layout.is_further_back(place, best)) {
    return true
  }

  if place == @layout.groups.size {
    found = Proposal { assigned: @layout.assigned(), total }
    if found.is_preferred_to(best, @layout.streets) { best = found }
    return true
  }

  party = @parties.of(place)
  leader = party.members[0]
  for street in @choices {
    if not party.may_use[street] or (leader < place and street != @layout.spots[leader].street) {
      continue
    }

    @steps_left -= @layout.groups.size
    if @steps_left < 0 { return false }
    if @layout.rooms[street] < @layout.groups[place].length { continue }

    extended = total + @layout.push(place, street)
    is_finished = @park_rest(place + 1, extended, edit best)
    @layout.pop(place)
    if not is_finished { return false }
  }

  true
}
