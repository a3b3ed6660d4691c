// A party is a whole chain of groups that are tied to wait together, or one group by itself. It's
// parties that are given streets.
import ../ceremony { Group, Street }
import ../indexes { indexes_below }
import ../limits

pub data Party {
  members: List<Size>,  // indexes into the groups, in order
  length: Int,
  may_use: List<Bool>,  // for each street, whether the limits let every member wait there
}

pub type Parties {
  pub readonly all: List<Party>,     // in the order of their first members
  pub readonly indexes: List<Size>,  // each group's party
}

// `ties` are pairs of indexes into `groups`.
pub fn Parties.new(groups: [Group], streets: [Street], ties: [(Size, Size)]) -> Parties {
  // A group's leader is the first group in its chain.
  var leaders = indexes_below(groups.size)
  for (a, b) in ties {
    (kept, dropped) = (min(leaders[a], leaders[b]), max(leaders[a], leaders[b]))
    if kept == dropped { continue }
    for edit leader in leaders {
      if leader == dropped { leader = kept }
    }
  }

  var all = List<Party>(), indexes = List<Size>()
  for at, group in groups {
    if leaders[at] == at {
      indexes.push(all.size)
      all.push(Party { members: [], length: 0, may_use: List.filled(streets.size, true) })
    } else {
      indexes.push(indexes[leaders[at]])
    }

    edit party = all[indexes[at]]
    party.members.push(at)
    party.length += group.length
    for index, street in streets {
      if not limits.allow(group, street) { party.may_use[index] = false }
    }
  }

  Parties { all, indexes }
}

pub fn Parties.of(self, group: Size) -> read Party { @all[@indexes[group]] }

// Whether any group may wait in any street, whatever the others do.
pub fn Parties.are_free(self) -> Bool {
  @all.all(party => party.members.size == 1 and not party.may_use.has(false))
}

// Returns each group's street, given each party's.
pub fn Parties.spread(self, streets: [Size]) -> List<Size> { @indexes.map(party => streets[party]) }
