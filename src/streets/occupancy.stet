// Who waits in a street, as far as the quick searches care. They count a clash for each band and
// group of nervous horses that share a street, however far apart they are in it.
import ../ceremony { Group }
import ./parties { Party }

pub data Occupancy { room: Int, bands: Int = 0, nervous: Int = 0 }

pub fn Occupancy.clashes(self) -> Int { @bands * @nervous }

// Returns the occupancy after a group arrives, or leaves if `count` is -1.
pub fn Occupancy.plus(self, group: Group, count: Int = 1) -> Occupancy {
  Occupancy {
    room: @room - count * group.length,
    bands: @bands + if group.kind == :band { count } else { 0 },
    nervous: @nervous + if group.is_nervous { count } else { 0 },
  }
}

pub fn Occupancy.plus_party(self, groups: [Group], party: Party) -> Occupancy {
  var occupancy = self
  for member in party.members { occupancy = occupancy.plus(groups[member]) }
  occupancy
}
