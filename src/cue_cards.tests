import ./ceremony { Group, Spacing }
import ./testing/samples { ceremony_of, street, walkers }

// The column makes 1 m a second. A waits in Near, and the others in Far.
fn sample() -> Ceremony {
  groups = [
    walkers("A", 20),
    walkers("B", 200),
    Group { ..walkers("C", 10), pace: 240 },
    walkers("D", 10),
  ]

  Ceremony { ..ceremony_of(groups), streets: [street("Near", 20, 15), street("Far", 220, 100)] }
}

test "the cue sheet is in order of time" {
  expect cue_sheet(sample(), plans.make(sample())) == """
    Cue sheet
    =========
    Step off  Street  Group
    09:58:50  Far     No. 2 B
    09:59:10  Far     No. 3 C
    09:59:10  Far     No. 4 D
    09:59:45  Near    No. 1 A

    """
}

fn sample_card(place: Size) -> Text { card(sample(), plans.make(sample()), place).trim() }

test "the leader's card" {
  expect sample_card(0) == """
    No. 1 A
    Wait      In Near, at the junction.
    09:59:45  Step off onto the route, and march at 60 m/min.
              You lead the procession.
    10:00:00  Cross the start line.
    """
}

test "a group is told if the one that it follows hasn't joined yet" {
  expect sample_card(1) == """
    No. 2 B
    Wait      In Far, at the junction.
    09:58:50  Step off onto the route, and march at 60 m/min.
              Follow 10 m behind No. 1 A.
              They join further on, at Near, so don't close up.
    10:00:30  Cross the start line.
    """
}

test "a group that leaves early is given a slower pace" {
  expect sample_card(2) == """
    No. 3 C
    Wait      In Far, 200 m in, behind No. 2 B.
    09:59:10  Step off early to let out those behind you, at about 63.2 m/min.
    10:02:20  Turn onto the route, and march at 60 m/min.
              Follow 10 m behind No. 2 B.
    10:04:00  Cross the start line.
    """
  expect sample_card(3).contains("09:59:10  Step off at your own pace, 60 m/min.\n10:02:40  Turn")
}

test "with no gap, the front group still isn't sent onto the route before its place comes" {
  // A's place passes at 09:58:04.3 and B's at 09:58:54.8. B walks for 50.4 s.
  ceremony = Ceremony {
    ..ceremony_of([Group { ..walkers("A", 58), pace: 78 }, Group { ..walkers("B", 6), pace: 69 }]),
    spacing: Spacing { gap: 0 },
    streets: [street("Mews", 100, 133)],
  }

  printed = cards(ceremony, plans.make(ceremony), [])
  expect printed.contains("09:58:04  Step off onto the route")
  expect printed.contains("09:58:04  Step off at your own pace, 69 m/min.\n09:58:54  Turn")
}

test "a slower pace has as many decimals as a long walk needs" {
  // B has 478 s for its 424 m. At 54 m/min it would take 471.1 s, and at 53.3 m/min it takes 477.3.
  paced = [(424, 60), (10, 90), (10, 52)]
  groups = paced.map(((length, pace)) => Group { ..walkers("G", length), pace })
  ceremony = ceremony_of(groups)
  expect card(ceremony, plans.make(ceremony), 1).contains("""
    10:00:22  Step off early to let out those behind you, at about 53.3 m/min.
    10:08:20  Turn onto the route, and march at 52 m/min.
    """)
}
