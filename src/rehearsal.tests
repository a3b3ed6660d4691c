// Every group does just what its printed card says, and the tests watch who comes too near whom.
import ./ceremony { Ceremony, Spacing }
import ./testing/printout { Printout, printouts }
import ./testing/samples { ceremony_of, street, walkers }

// On its way up the street, a group can time itself to turn on the second, or keep to its card's
// pace and turn when it gets there. Each is under this many seconds early for its place.
table Habit    | seconds_early: F64 {
  by_the_clock | 1.0
  by_the_pace  | 2.0
}

// One group's movement. The times are in seconds, and the pace is in meters a second.
data Track {
  street: Text,
  junction: F64,
  depth: F64,
  length: F64,
  leave: F64,
  turn: F64,
  pace: F64,
}

fn tracks(printed: Printout, habit: Habit) -> List<Track> {
  marchers = printed.marchers()
  var all = List<Track>()
  for place, card in printed.cards() {
    group = marchers[place].group
    (leave, depth) = (F64(card.step_off), F64(card.depth()))
    var turn = max(F64(card.turn), leave + depth * 60.0 / F64(group.pace))
    if habit == :by_the_pace and card.walk is some(walk) {
      (meters, minutes) = walk.exact_pace()
      turn = leave + depth * 60.0 * F64(minutes) / F64(meters)
    }

    junction = F64(marchers[place].street.junction)
    pace = F64(card.march_pace) / 60.0
    all.push(Track {
      street: card.street,
      junction,
      depth,
      length: F64(group.length),
      leave,
      turn,
      pace,
    })
  }

  all
}

// Where the group's head is, in meters past the start line. A street counts as more road.
fn Track.head(self, time: F64) -> F64 {
  if time >= @turn { return (time - @turn) * @pace - @junction }
  if time <= @leave { return -@depth - @junction }
  -@depth * (@turn - time) / (@turn - @leave) - @junction
}

fn rehearse(printed: Printout, habit: Habit) {
  all = tracks(printed, habit)
  gap = F64(printed.ceremony.spacing.gap)
  is_warned = printed.sheet("Warnings").any(line => line.ends_with("check their step."))

  // These meters allow for the rounding of floats, which is least when all times are whole seconds.
  rounding = if habit == :by_the_clock and not is_warned { 1e-9 } else { 1e-6 }
  for place, behind in all {
    // Nobody touches unless the plan warns of its gap. If it does, whole seconds can leave a group
    // waiting on the one ahead, for no longer than the gap falls short of two seconds' march.
    wait = if is_warned { max(2.0 - gap / behind.pace, 0.0) } else { 0.0 }
    for ahead in all[..place].filter(other => other.street == behind.street) {
      // Nobody changes pace between these times, so the two are closest at one of them.
      for time in [ahead.leave - wait, ahead.turn - wait, behind.leave, behind.turn] {
        expect behind.head(time) <= ahead.head(time + wait) - ahead.length + rounding
      }
    }

    // Once both are on the route, neighbors stay as far apart as they are.
    ahead = all.get(place - 1) else continue
    joined = max(ahead.turn, behind.turn)
    space = ahead.head(joined) - ahead.length - behind.head(joined)
    expect (space - gap).abs() < habit.seconds_early * behind.pace
  }
}

test "groups that follow their cards form one column, whatever the gap" (seed: u32) {
  for printed in printouts(seed) {
    for habit in Habit.all { rehearse(printed, habit) }
  }
}

// The meters of road between a group and the head of a later one. From different streets, the road
// between them goes by the junction where their ways meet.
fn meters_apart(ahead: Track, behind: Track, time: F64) -> F64 {
  (head, tail) = (ahead.head(time), ahead.head(time) - ahead.length)
  if ahead.street == behind.street { return tail - behind.head(time) }

  meeting = -min(ahead.junction, behind.junction)
  max(max(meeting - head, tail - meeting), 0.0) + meeting - behind.head(time)
}

fn closest_approach(ahead: Track, behind: Track) -> F64 {
  // The distance changes steadily, except when one of them changes pace, or an end of the first
  // passes the other's junction.
  head_passes = ahead.turn + max(ahead.junction - behind.junction, 0.0) / ahead.pace
  tail_passes = head_passes + ahead.length / ahead.pace
  var closest = F64.infinity()
  for time in [ahead.leave, ahead.turn, behind.leave, behind.turn, head_passes, tail_passes] {
    closest = min(closest, meters_apart(ahead, behind, time))
  }

  closest
}

test "a band and nervous horses are warned of if they ever come too close, and only then" (
  seed: u32,
) {
  for printed in printouts(seed) {
    (marchers, all) = (printed.marchers(), tracks(printed, :by_the_clock))
    wanted = F64(printed.ceremony.spacing.band_to_nervous_horses)
    for place, behind in marchers {
      for other, ahead in marchers[..place] {
        pair = [ahead.group, behind.group]
        if not pair.any(group => group.kind == :band) { continue }
        if not pair.any(group => group.is_nervous) { continue }

        is_warned = printed.sheet("Warnings")
          .any(line => line.contains(ahead.label) and line.contains(behind.label))
        closest = closest_approach(all[other], all[place])
        two_seconds = 2.0 * all[place].pace  // Whole-second cues can be out by this many meters.
        expect if is_warned {
          closest < wanted + two_seconds
        } else {
          closest > wanted - two_seconds
        }
      }
    }
  }
}

test "a long street of quick and slow groups empties in good order" {
  paces = [78, 69, 240, 69, 70, 90, 71, 69]
  groups = List.filled_by(24, at => walkers("G{at}", 6 + 53 * at % 97, pace: paces[at % 8]))
  ceremony = Ceremony {
    ..ceremony_of(groups),
    spacing: Spacing { gap: each(0, 1, 2, 3, 10, 500) },
    streets: [street("S0", 2000, 133)],
  }

  rehearse(printout.print(ceremony), each(Habit.all))
}

// G4 walks faster than G3 does, so it gains more meters on it than the column covers in two
// seconds.
test "a gap far under a second's march costs under two seconds" {
  drawn = [(8688, 192_213), (5228, 895_150), (2361, 500_872), (181, 165_000), (464, 436_802)]
  groups = List.filled_by(5, at => walkers("G{at}", drawn[at].0, pace: drawn[at].1))
  streets = [street("S0", 16_277 + 464), street("S1", 181, 1)]
  rehearse(printout.print(Ceremony { ..ceremony_of(groups), streets }), each(Habit.all))
}
