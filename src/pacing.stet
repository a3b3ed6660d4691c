// Chooses the pace of the column.
import ./ceremony { Group, Pace, Slot }
import ./cues

// Only a pace that the slowest group can't keep up would get the column across within its slot.
// The times are in seconds after the start.
pub data TooSoon {
  slot: Slot,
  length: Int,
  needed: Int,  // meters a minute
  slowest: Group,
  shortest_slot: Int,
}

// With a slot, a column of this length goes at the lowest pace that gets it across in time. With
// none, it goes at the fastest that every group can keep up.
pub fn choose(groups: [Group], length: Int, slot: Slot?) -> Pace {
  require length >= 1

  slowest = groups.min_by(group => group.pace) else panic("a procession has a group")
  seconds = slot else return slowest.pace
  needed = (length * 60).ceil_div(seconds)
  if needed > slowest.pace {
    shortest_slot = cues.walking_time(length, slowest.pace)
    fail TooSoon { slot: seconds, length, needed, slowest, shortest_slot }
  }

  needed
}

// The tail is across by the end of the slot, and at 1 m/min slower it wouldn't be.
pub spec fn is_lowest_in_time(pace: Int, length: Int, slot: Int) -> Bool {
  (pace - 1) * slot < length * 60 <= pace * slot
}
