// Parts bands from nervous horses in the first choice of streets, if no limit bars anything.
import ../ceremony { Group, Street }
import ./occupancy { Occupancy }

// Moves and swaps groups for as long as that leaves fewer bands sharing a street with nervous
// horses. Every street still has room afterward, but it takes no notice of limits.
pub fn part_bands_from_horses(groups: [Group], streets: [Street], edit assigned: [Size]) {
  var occupancies = streets.map(street => Occupancy { room: street.length })
  for at, group in groups {
    occupancies[assigned[at]] = occupancies[assigned[at]].plus(group)
  }

  var is_improving = true
  while is_improving {
    is_improving = false
    for mover, group in groups {
      home = occupancies[assigned[mover]]
      is_clashing = home.plus(group, -1).clashes() < home.clashes()
      if is_clashing and relocate(groups, mover, edit assigned, edit occupancies) {
        is_improving = true
      }
    }
  }
}

// Tries to move one group to another street, by itself or else in exchange for a group there.
fn relocate(
  groups: [Group],
  mover: Size,
  edit assigned: [Size],
  edit occupancies: [Occupancy],
) -> Bool {
  from = assigned[mover]
  left = occupancies[from].plus(groups[mover], -1)
  for to in 0..occupancies.size {
    joined = occupancies[to].plus(groups[mover])
    if to != from and replace_if_calmer(edit occupancies, from, left, to, joined) {
      assigned[mover] = to
      return true
    }
  }

  for partner, group in groups {
    to = assigned[partner]
    joined = occupancies[to].plus(groups[mover]).plus(group, -1)
    if to != from and replace_if_calmer(edit occupancies, from, left.plus(group), to, joined) {
      assigned.swap(mover, partner)
      return true
    }
  }

  false
}

fn replace_if_calmer(
  edit occupancies: [Occupancy],
  a: Size,
  new_a: Occupancy,
  b: Size,
  new_b: Occupancy,
) -> Bool {
  is_calmer =
    new_a.clashes() + new_b.clashes() < occupancies[a].clashes() + occupancies[b].clashes()
  if not is_calmer or new_a.room < 0 or new_b.room < 0 { return false }
  occupancies[a] = new_a
  occupancies[b] = new_b
  true
}
