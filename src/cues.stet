// Works out when each group sets off.
//
// The column moves at one steady pace, so each group's place in it passes the group's junction at a
// known time. The group sets off just soon enough to walk up its street and turn into that place.
import ./ceremony { Distance, Group, Pace, Street }
import ./parking { Spot }

// Meters a minute, with enough decimals to time the longest walk to the second.
pub type FinePace = Decimal(8)

pub const units_per_meter = 100_000_000

// The times are in seconds after the head of the column crosses the start line, and may be
// negative.
pub data Cue {
  leave: Int,
  pace: FinePace,  // from its spot to the junction
  join: Int,       // when the group's head turns onto the route
}

// Returns the whole seconds that it takes to go this far.
pub fn walking_time(meters: Int, pace: Pace) -> Int {
  claim (result - 1) * pace < meters * 60 <= result * pace

  (meters * 60).ceil_div(pace)
}

// Returns the second in which the column has gone this far since the start time.
pub fn passing_time(meters: Int, pace: Pace) -> Int {
  claim is_second_of(result, meters, pace)

  (meters * 60).floor_div(pace)
}

pub spec fn is_second_of(second: Int, meters: Int, pace: Int) -> Bool {
  second * pace <= meters * 60 < (second + 1) * pace
}

pub fn schedule(
  groups: [Group],
  streets: [Street],
  offsets: [Int],
  spots: [Spot],
  pace: Pace,
) -> List<Cue> {
  require offsets.size == groups.size and spots.size == groups.size
  proved require every group in groups { pace <= group.pace }
  proved require parking.is_parked(groups, streets, spots)
  proved require parking.is_nose_to_tail(groups, spots)
  proved require is_closer_in_streets(offsets, spots)
  claim result.size == groups.size
  claim every at, cue in result {
    is_in_time(cue, groups[at], spots[at], offsets[at] - streets[spots[at].street].junction, pace)
  }

  claim every at, cue in result {
    has_whole_seconds(cue, groups[at], spots[at])
      or is_close_behind_front(streets, offsets, spots, pace, at, cue.leave)
  }

  claim every at, cue in result {
    is_well_paced(
      cue,
      groups[at],
      spots[at],
      offsets[at] - streets[spots[at].street].junction,
      pace,
    )
  }

  claim leave_front_first(spots, result)
  claim every at, cue in result {
    is_late_enough(cue.leave, spots[at], offsets[at] - streets[spots[at].street].junction, pace)
  }

  var cues = List.filled(groups.size, Cue { leave: 0, pace: 0, join: 0 })
  var next_leave = List.filled(streets.size, Int.max_value())
  for at in reverse 0..groups.size {
    invariant every done in at..groups.size { next_leave[spots[done].street] <= cues[done].leave }

    // A group that's made to leave with the one behind it still isn't too early.
    invariant every rest in 0..at {
      next_leave[spots[rest].street] == Int.max_value()
        or is_late_enough(
          next_leave[spots[rest].street],
          spots[rest],
          offsets[rest] - streets[spots[rest].street].junction,
          pace,
        )
    }

    // Nobody leaves a street before the second in which its front group joins.
    invariant every rest in 0..at {
      spot = spots[rest]
      if spot.depth == 0 and next_leave[spot.street] != Int.max_value() {
        (next_leave[spot.street] + 1) * pace > (offsets[rest] - streets[spot.street].junction) * 60
      }
    }

    spot = spots[at]
    junction = streets[spot.street].junction
    front = front_of(groups, spots, at)
    cues[at] = cue_for(
      groups[at],
      spot,
      meters_to_go: offsets[at] - junction,
      front_to_go: offsets[front] - junction,
      next_leave: next_leave[spot.street],
      pace: pace,
    )
    next_leave[spot.street] = cues[at].leave
  }

  cues
}

// `front_to_go` is the `meters_to_go` of the street's front group, and `next_leave` is when the
// group behind this one leaves.
fn cue_for(
  group: Group,
  spot: Spot,
  meters_to_go: Int,
  front_to_go: Int,
  next_leave: Int,
  pace: Pace,
) -> Cue {
  proved require pace <= group.pace and 0 <= spot.depth <= meters_to_go - front_to_go
  proved require spot.depth <= 1_000_000
  proved require spot.depth > 0 or front_to_go == meters_to_go
  proved require next_leave == Int.max_value()
    or can_leave_at(next_leave, spot, meters_to_go, front_to_go, pace)
  claim is_in_time(result, group, spot, meters_to_go, pace)
  claim is_well_paced(result, group, spot, meters_to_go, pace)
  claim result.leave <= next_leave
    and can_leave_at(result.leave, spot, meters_to_go, front_to_go, pace)
  claim has_whole_seconds(result, group, spot)
    or (is_second_of(result.leave, front_to_go, pace)
      and (meters_to_go - front_to_go - spot.depth) * 60 < pace)

  join = passing_time(meters_to_go, pace)

  // The front group steps straight onto the route, so it can't be sent early. With little or no
  // gap, rounding could ask that of it, to let out a group that doesn't need the extra second.
  alone = max(join - walking_time(spot.depth, group.pace), passing_time(front_to_go, pace))

  // A slow group deep in a street may have to start before a quick one ahead of it would. The
  // quick one then leaves with it, and walks more slowly than it could.
  leave = min(alone, next_leave)
  proof arrives_in_time(leave, join, spot.depth, group.pace, meters_to_go, pace)
  Cue { leave, pace: approach_pace(spot.depth, group.pace, join - leave), join }
}

// Returns the pace at which a walk ends in the last of these seconds, with the fewest decimals that
// do it. If the group's own pace would take that long anyway, it keeps its own.
fn approach_pace(meters: Distance, own: Pace, seconds: Int) -> FinePace {
  proved require seconds <= meters * 60 + 1 and (meters > 0 or seconds == 0)
  claim 0 < result.units <= own * units_per_meter
  claim (seconds - 1) * result.units < meters * 60 * units_per_meter
  claim result.units == own * units_per_meter
    or meters * 60 * units_per_meter <= seconds * result.units

  if seconds <= walking_time(meters, own) { return FinePace(own) }

  walk = meters * 60 * units_per_meter
  slowest = walk.ceil_div(seconds)
  var last_digit = units_per_meter
  while last_digit > 1 {
    rounded = slowest.round_up(last_digit)
    if (seconds - 1) * rounded < walk { return FinePace.units(rounded) }
    last_digit /= 10
  }

  FinePace.units(slowest)
}

// A group beats its place to the junction if it's there by the second that the place passes, or if
// it sets off before the place comes level with it.
proof fn arrives_in_time(
  leave: Int,
  join: Int,
  depth: Int,
  own: Int,
  meters_to_go: Int,
  pace: Int,
) {
  require 1 <= pace <= own and depth >= 0 and join * pace <= meters_to_go * 60
  require (join - leave) * own >= depth * 60 or leave * pace <= (meters_to_go - depth) * 60
  claim (leave * own + depth * 60) * pace <= meters_to_go * 60 * own

  if (join - leave) * own >= depth * 60 {
    mul_monotonic(leave * own + depth * 60, join * own, pace)
  }
}

fn front_of(groups: [Group], spots: [Spot], at: Size) -> Size {
  proved require at < spots.size <= groups.size and parking.is_nose_to_tail(groups, spots)
  claim result <= at and spots[result].street == spots[at].street and spots[result].depth == 0
  claim every ahead in 0..result { spots[ahead].street != spots[at].street }

  spots.find_where(spot => spot.street == spots[at].street) else panic("this group is there")
}

// The group joins in the very second that its place passes, and at its own pace it's there no later
// than its place is. At the start time, that place is `meters_to_go` short of the junction.
pub spec fn is_in_time(cue: Cue, group: Group, spot: Spot, meters_to_go: Int, pace: Int) -> Bool {
  is_second_of(cue.join, meters_to_go, pace)
    and (cue.leave * group.pace + spot.depth * 60) * pace <= meters_to_go * 60 * group.pace
    and if spot.depth == 0 { cue.leave == cue.join } else { cue.leave <= cue.join }
}

// The cue asks for no more than the group's own pace. A group that keeps to it is at the junction
// no later than its place, and under two seconds sooner.
pub spec fn is_well_paced(
  cue: Cue,
  group: Group,
  spot: Spot,
  meters_to_go: Int,
  pace: Int,
) -> Bool {
  // These are times in seconds, multiplied by both paces.
  arrival = (cue.leave * cue.pace.units + spot.depth * 60 * units_per_meter) * pace
  passing = meters_to_go * 60 * cue.pace.units
  0 < cue.pace.units <= group.pace * units_per_meter
    and passing - 2 * cue.pace.units * pace < arrival <= passing
}

// At its own pace, the group is at the junction by the time that its second to join begins.
pub spec fn has_whole_seconds(cue: Cue, group: Group, spot: Spot) -> Bool {
  (cue.join - cue.leave) * group.pace >= spot.depth * 60
}

// The group leaves as the front of its street does, and has under a second's march to fall back.
pub spec fn is_close_behind_front(
  streets: [Street],
  offsets: [Int],
  spots: [Spot],
  pace: Int,
  at: Int,
  leave: Int,
) -> Bool {
  any front in 0..at {
    spots[front].street == spots[at].street
      and spots[front].depth == 0
      and is_second_of(leave, offsets[front] - streets[spots[at].street].junction, pace)
      and (offsets[at] - offsets[front] - spots[at].depth) * 60 < pace
  }
}

// That second isn't too early for the group, and isn't before its street's front group joins.
spec fn can_leave_at(
  leave: Int,
  spot: Spot,
  meters_to_go: Int,
  front_to_go: Int,
  pace: Int,
) -> Bool {
  is_late_enough(leave, spot, meters_to_go, pace) and (leave + 1) * pace > front_to_go * 60
}

// No group waits behind one that leaves after it.
pub spec fn leave_front_first(spots: [Spot], cues: [Cue]) -> Bool {
  every behind in 0..spots.size {
    every ahead in 0..behind {
      if spots[ahead].street == spots[behind].street { cues[ahead].leave <= cues[behind].leave }
    }
  }
}

// A group that sets off then, and goes no faster than the column, is under two seconds early for
// its place. So it never has to stop and wait.
pub spec fn is_late_enough(leave: Int, spot: Spot, meters_to_go: Int, pace: Int) -> Bool {
  (leave + 2) * pace > (meters_to_go - spot.depth) * 60
}

// Two groups in a street are no further apart there than they will be in the column.
spec fn is_closer_in_streets(offsets: [Int], spots: [Spot]) -> Bool {
  every behind in 0..spots.size {
    every ahead in 0..behind {
      if spots[ahead].street == spots[behind].street {
        spots[behind].depth - spots[ahead].depth <= offsets[behind] - offsets[ahead]
      }
    }
  }
}
