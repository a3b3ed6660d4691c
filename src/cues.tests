import ./pacing
import ./spacing
import ./testing/samples { park_untied, street, walkers }

// The groups wait nose to tail in one street, and march 10 m apart.
fn cues_of(groups: [Group], junction: Int) -> List<(Int, Int)> {
  streets = [street("Mews", 1000, junction)]
  spots = park_untied(groups, streets)
  offsets = spacing.offsets(groups, 10)
  schedule(
    groups,
    streets,
    offsets,
    spots,
    pacing.choose(groups, spacing.length(groups, offsets), none),
  ).map(cue => (cue.leave, cue.join))
}

test "a group walks to its junction at its own pace" {
  // The column makes 1 m a second, so the second place passes the junction 50 s after the first.
  expect cues_of([walkers("G", 40, pace: 60), walkers("G", 20, pace: 120)], 30)
    == [(-30, -30), (0, 20)]
}

test "a quick group leaves early to let out a slow one behind it" {
  // By itself the second group would leave at 160 s, but the third has to start at 20 s.
  expect cues_of(
    [walkers("G", 200, pace: 60), walkers("G", 10, pace: 240), walkers("G", 10, pace: 60)],
    0,
  ) == [(0, 0), (20, 210), (20, 230)]
}

test "times are rounded toward being early, before the start time too" {
  expect cues_of([walkers("G", 10, pace: 70), walkers("G", 10, pace: 90)], 5) == [(-5, -5), (5, 12)]
}

test approach_pace {
  200, 240, 50           => 240
  200, 240, 190          => 63.2
  20, 240, 19            => 64
  1, 1000, 0             => 1000
  999_999, 2, 59_999_941 => 0.99999999
}
