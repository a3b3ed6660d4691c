// Tells the marshal what to change, when it takes no search to see that the limits leave no plan.
import ./ceremony { Ceremony, Group, Street }
import ./indexes { indexes_below }
import ./limits { Objection }
import ./streets/parties { Parties, Party }

pub type Misfit =
  | group(name: Text, objections: List<(Text, Objection)>)  // each street's name, with its reason
  | chain(names: List<Text>)
  | street(name: Text, needed: Int, available: Int)

// Fails with the first misfit, taking groups and streets in the file's order.
pub fn check(ceremony: Ceremony) {
  (groups, streets) = (ceremony.groups, ceremony.streets)
  for group in groups { check_group(group, streets) }

  var needed = List.filled(streets.size, 0)
  for party in Parties.new(groups, streets, limits.ties(ceremony)).all {
    match streets_for(party, streets) {
      [] => fail Misfit.chain(party.members.map(member => Text(groups[member].name)))
      [only] => needed[only] += party.length
      else => {}
    }
  }

  for at, street in streets {
    if needed[at] > street.length { fail Misfit.street(street.name, needed[at], street.length) }
  }
}

fn check_group(group: Group, streets: [Street]) {
  claim fails == every street in streets {
    not limits.may_wait(group, street) or street.length < group.length
  }

  claim if fails Misfit.group(name, reasons) {
    name == group.name and reasons.size == streets.size and every at, street in streets {
      reasons[at].0 == street.name and limits.objection(group, street) == reasons[at].1
    }
  }

  var objections = List<(Text, Objection)>()
  for street in streets {
    objection = limits.objection(group, street) else return
    objections.push((street.name, objection))
  }

  fail Misfit.group(group.name, objections)
}

// Returns the streets that could take this party, if they were empty.
fn streets_for(party: Party, streets: [Street]) -> List<Size> {
  indexes_below(streets.size).filter(at => party.may_use[at] and party.length <= streets[at].length)
}
