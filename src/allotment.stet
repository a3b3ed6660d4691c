// Chooses streets that suit the marshal: near the start line, and with bands apart from nervous
// horses. An allotment lists each group's street.
import ./ceremony { Group, Street, nearest_first }
import ./indexes { indexes_below }
import ./parties { Parties, Party }

data Occupancy { room: Int, bands: Int = 0, nervous: Int = 0 }

fn Occupancy.clashes(self) -> Int { @bands * @nervous }

// Returns the occupancy after a group arrives, or leaves if `count` is -1.
fn Occupancy.plus(self, group: Group, count: Int = 1) -> Occupancy {
  Occupancy {
    room: @room - count * group.length,
    bands: @bands + if group.kind == :band { count } else { 0 },
    nervous: @nervous + if group.is_nervous { count } else { 0 },
  }
}

fn Occupancy.plus_party(self, groups: [Group], party: Party) -> Occupancy {
  var occupancy = self
  for member in party.members { occupancy = occupancy.plus(groups[member]) }
  occupancy
}

// Each party in turn takes the street nearest the start line that allows it and has room. It passes
// over one where a band and nervous horses would wait together, if it can. Returns none if one
// doesn't fit.
pub fn fill_in_turn(groups: [Group], streets: [Street], parties: Parties) -> List<Size>? {
  fill_out_of_order(groups, streets, parties, indexes_below(groups.size))
}

// Does the same, but the groups take their turns in the order that their places are listed. A party
// goes at the first turn that one of its groups gets.
pub fn fill_out_of_order(
  groups: [Group],
  streets: [Street],
  parties: Parties,
  turns: [Size],
) -> List<Size>? {
  require turns.size == groups.size

  choices = nearest_first(streets)
  var occupancies = streets.map(street => Occupancy { room: street.length })
  var homes = List.filled(parties.all.size, Size(0))
  for index in Set.of(turns.map(place => parties.indexes[place])) {
    party = parties.all[index]
    open =
      choices.filter(street => party.may_use[street] and occupancies[street].room >= party.length)
    street = try open.min_by(
      street => occupancies[street].plus_party(groups, party).clashes()
        - occupancies[street].clashes()
    )
    occupancies[street] = occupancies[street].plus_party(groups, party)
    homes[index] = street
  }

  parties.spread(homes)
}

// Moves and swaps groups for as long as that leaves fewer bands sharing a street with nervous
// horses. Every street still has room afterward, but it takes no notice of limits.
pub fn part_bands_from_horses(groups: [Group], streets: [Street], edit assigned: [Size]) {
  var occupancies = streets.map(street => Occupancy { room: street.length })
  for at, group in groups {
    occupancies[assigned[at]] = occupancies[assigned[at]].plus(group)
  }

  var is_improving = true
  while is_improving {
    is_improving = false
    for mover, group in groups {
      home = occupancies[assigned[mover]]
      is_clashing = home.plus(group, -1).clashes() < home.clashes()
      if is_clashing and relocate(groups, mover, edit assigned, edit occupancies) {
        is_improving = true
      }
    }
  }
}

// Tries to move one group to another street, by itself or else in exchange for a group there.
fn relocate(
  groups: [Group],
  mover: Size,
  edit assigned: [Size],
  edit occupancies: [Occupancy],
) -> Bool {
  from = assigned[mover]
  left = occupancies[from].plus(groups[mover], -1)
  for to in 0..occupancies.size {
    joined = occupancies[to].plus(groups[mover])
    if to != from and replace_if_calmer(edit occupancies, from, left, to, joined) {
      assigned[mover] = to
      return true
    }
  }

  for partner, group in groups {
    to = assigned[partner]
    joined = occupancies[to].plus(groups[mover]).plus(group, -1)
    if to != from and replace_if_calmer(edit occupancies, from, left.plus(group), to, joined) {
      assigned.swap(mover, partner)
      return true
    }
  }

  false
}

fn replace_if_calmer(
  edit occupancies: [Occupancy],
  a: Size,
  new_a: Occupancy,
  b: Size,
  new_b: Occupancy,
) -> Bool {
  is_calmer =
    new_a.clashes() + new_b.clashes() < occupancies[a].clashes() + occupancies[b].clashes()
  if not is_calmer or new_a.room < 0 or new_b.room < 0 { return false }
  occupancies[a] = new_a
  occupancies[b] = new_b
  true
}
