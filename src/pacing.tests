import ./testing/samples { walkers }

test "with no slot, the column goes at its slowest group's pace" {
  expect choose([walkers("A", pace: 80), walkers("B", pace: 65), walkers("C", pace: 70)], 775, none)
    == 65
}

test "with a slot, it goes at the lowest whole pace that's in time" {
  (length, slot, pace) =
    each((780, 900, 52), (781, 900, 53), (780, 899, 53), (780, 720, 65), (1, 86_399, 1), (1, 1, 60))
  expect choose([walkers("A", pace: 65)], length, slot) == pace
}

test "a slot that's too short is refused, for the first of the slowest groups" {
  groups = [walkers("A", pace: 80), walkers("B", pace: 65), walkers("C", pace: 65)]
  expect choose(groups, 775, 715) fails TooSoon {
    slot: 715,
    length: 775,
    needed: 66,
    slowest: Group { name: "B", .. },
    shortest_slot: 716,
  }
}

test "a slot is refused, and doesn't panic, if it needs more than any pace that a file can give" {
  expect choose([walkers("A", pace: 1_000_000)], 2_000_000_000, 1) fails TooSoon {
    needed: 120_000_000_000,
    shortest_slot: 120_000,
    ..,
  }
}
