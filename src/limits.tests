import ./ceremony { Ceremony }
import ./testing/samples { ceremony_of, street, walkers }

test "equal widths fit, and so does any group if either width is missing" {
  (wide, narrow) = (Group { ..walkers("A"), width: 4 }, Street { ..street("X", 10), width: 3 })
  expect objection(wide, narrow) == :too_narrow
  expect allow(wide, Street { ..narrow, width: 4 })
  expect allow(wide, street("X", 10)) and allow(walkers("A"), narrow)
}

test "the last check stops a group in a forbidden street, and tied groups that are parted" {
  groups = [Group { ..walkers("A"), waits_in: ["Y"] }, walkers("B"), walkers("C")]
  streets = [street("X", 30), street("Y", 30)]
  ceremony = Ceremony { ..ceremony_of(groups, [:wait_together(1, 2)]), streets }
  expect are_kept(ceremony, [2, 1, 0], [0, 0, 1])
  expect not are_kept(ceremony, [2, 1, 0], each([0, 0, 0], [0, 1, 1]))
}

test "any one of the four is a limit, even if it bars nothing" {
  var ceremony = ceremony_of([walkers("A"), walkers("B")], [:before(0, 1)])
  expect not are_given(ceremony)
  match each(0..5) {
    0 => ceremony.groups[1].width = 1
    1 => ceremony.streets[0].width = 1
    2 => ceremony.streets[0].admits = [:walkers]
    3 => ceremony.groups[1].waits_in = ["Mall"]
    else => ceremony.rules.push(:wait_together(0, 1))
  }

  expect are_given(ceremony)
}
