// Chooses the pace of the column.
import ./ceremony { Group, Pace, Slot }
import ./cues

// Only a pace that the slowest group can't keep up would get the column across within its slot.
// The times are in seconds after the start.
pub data TooSoon {
  slot: Slot,
  length: Int,
  needed: Int,  // meters a minute
  slowest: Group,
  shortest_slot: Int,
}

// With a slot, a column of this length goes at the lowest pace that gets it across in time. With
// none, it goes at the fastest that every group can keep up.
pub fn choose(groups: [Group], length: Int, slot: Slot?) -> Pace {
  require length >= 1
  claim if succeeds {
    every group in groups { result <= group.pace }
  }

  claim match slot {
    none => succeeds and any group in groups { result == group.pace }
    some(seconds) => if succeeds { is_lowest_in_time(result, length, seconds) }
  }

  // A slot is refused just when some group couldn't go that far in it, and the refusal is true.
  claim if slot is some(seconds) {
    fails == any group in groups { group.pace * seconds < length * 60 }
  }

  claim if fails TooSoon(reason) {
    pace = reason.slowest.pace
    slot == reason.slot
      and reason.length == length
      and is_lowest_in_time(reason.needed, length, reason.slot)
      and groups.has(reason.slowest)
      and pace < reason.needed
      and (every group in groups { pace <= group.pace })
      and (reason.shortest_slot - 1) * pace < length * 60 <= reason.shortest_slot * pace
  }

  slowest = groups.min_by(group => group.pace) else panic("a procession has a group")
  seconds = slot else return slowest.pace
  needed = (length * 60).ceil_div(seconds)
  if needed > slowest.pace {
    shortest_slot = cues.walking_time(length, slowest.pace)
    fail TooSoon { slot: seconds, length, needed, slowest, shortest_slot }
  }

  needed
}

// The tail is across by the end of the slot, and at 1 m/min slower it wouldn't be.
pub spec fn is_lowest_in_time(pace: Int, length: Int, slot: Int) -> Bool {
  (pace - 1) * slot < length * 60 <= pace * slot
}
