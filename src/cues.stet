// Works out when each group sets off.
//
// The column moves at one steady pace, so each group's place in it passes the group's junction at a
// known time. The group sets off just soon enough to walk up its street and turn into that place.
import ./ceremony { Group, Pace, Street }
import ./parking { Spot }

// Both are in seconds after the head of the column crosses the start line, and may be negative.
pub data Cue {
  leave: Int,
  join: Int,  // when the group's head turns onto the route
}

// The fastest pace that every group can keep up.
pub fn column_pace(groups: [Group]) -> Pace {
  claim every group in groups { result <= group.pace }
  claim any group in groups { result == group.pace }

  (groups.min_by(group => group.pace) else panic("a procession has a group")).pace
}

// Returns the whole seconds that it takes to go this far.
pub fn walking_time(meters: Int, pace: Pace) -> Int {
  claim (result - 1) * pace < meters * 60 <= result * pace

  (meters * 60).ceil_div(pace)
}

pub fn schedule(
  groups: [Group],
  streets: [Street],
  offsets: [Int],
  spots: [Spot],
  pace: Pace,
) -> List<Cue> {
  require offsets.size == groups.size and spots.size == groups.size
  proved require every group in groups { pace <= group.pace }
  proved require parking.is_parked(groups, streets, spots)
  proved require is_closer_in_streets(offsets, spots)
  claim result.size == groups.size
  claim every at, cue in result {
    is_in_time(cue, groups[at], spots[at], offsets[at] - streets[spots[at].street].junction, pace)
  }

  claim leave_front_first(spots, result)
  claim every at, cue in result {
    is_late_enough(cue.leave, spots[at], offsets[at] - streets[spots[at].street].junction, pace)
  }

  var cues = List.filled(groups.size, Cue { leave: 0, join: 0 })
  var next_leave = List.filled(streets.size, Int.max_value())
  for at in reverse 0..groups.size {
    invariant every done in at..groups.size { next_leave[spots[done].street] <= cues[done].leave }

    // A group that's made to leave with the one behind it still isn't too early.
    invariant every rest in 0..at {
      next_leave[spots[rest].street] == Int.max_value()
        or is_late_enough(
          next_leave[spots[rest].street],
          spots[rest],
          offsets[rest] - streets[spots[rest].street].junction,
          pace,
        )
    }

    spot = spots[at]
    join = ((offsets[at] - streets[spot.street].junction) * 60).floor_div(pace)

    // A slow group deep in a street may have to start before a quick one ahead of it would. The
    // quick one then leaves with it, and walks more slowly than it could.
    leave = min(join - walking_time(spot.depth, groups[at].pace), next_leave[spot.street])
    next_leave[spot.street] = leave
    cues[at] = Cue { leave, join }
  }

  cues
}

// The group joins in the very second that its place passes, and can get there at its own pace. At
// the start time, that place is `meters_to_go` short of the junction.
pub spec fn is_in_time(cue: Cue, group: Group, spot: Spot, meters_to_go: Int, pace: Int) -> Bool {
  cue.join * pace <= meters_to_go * 60 < (cue.join + 1) * pace
    and (cue.join - cue.leave) * group.pace >= spot.depth * 60
}

// No group waits behind one that leaves after it.
pub spec fn leave_front_first(spots: [Spot], cues: [Cue]) -> Bool {
  every behind in 0..spots.size {
    every ahead in 0..behind {
      if spots[ahead].street == spots[behind].street { cues[ahead].leave <= cues[behind].leave }
    }
  }
}

// A group that sets off then, and goes no faster than the column, is under two seconds early for
// its place. So it never has to stop and wait.
pub spec fn is_late_enough(leave: Int, spot: Spot, meters_to_go: Int, pace: Int) -> Bool {
  (leave + 2) * pace > (meters_to_go - spot.depth) * 60
}

// Two groups in a street are no further apart there than they will be in the column.
spec fn is_closer_in_streets(offsets: [Int], spots: [Spot]) -> Bool {
  every behind in 0..spots.size {
    every ahead in 0..behind {
      if spots[ahead].street == spots[behind].street {
        spots[behind].depth - spots[ahead].depth <= offsets[behind] - offsets[ahead]
      }
    }
  }
}
