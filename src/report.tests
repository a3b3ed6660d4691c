import ./ceremony { Spacing }
import ./testing/samples { band, ceremony_of, nervous_horses, street, walkers }

test "a pair that's too close is warned of" {
  ceremony = ceremony_of([nervous_horses("Greys", rank: 1), band("Pipes", rank: 2)])
  expect render(ceremony, plans.make(ceremony)).contains("""
    ! No. 2 Pipes marches 10 m behind No. 1 Greys, and should be 100 m away.
    ! No order that keeps the precedence is better spaced.
    """)
}

test "a well-spaced plan has no warnings" {
  ceremony = ceremony_of([walkers("Guests"), band("Pipes")])
  expect not render(ceremony, plans.make(ceremony)).contains("Warnings")
}

test "the report begins with the column's length, pace and times" {
  ceremony = ceremony_of([walkers("Guests", 1000), band("Pipes", 35)])
  expect render(ceremony, plans.make(ceremony)).starts_with("""
    Test
    2 groups in a column of 1,045 m, at 60 m/min.
    Its head crosses the start line at 10:00:00, and its tail at 10:17:25.
    """)
}

test "a band that has to wait beside nervous horses is warned of" {
  groups = [band("Pipes"), walkers("Guests", 200), nervous_horses("Greys")]
  ceremony = Ceremony {
    ..ceremony_of(groups),
    streets: [street("Mews", 20), street("Mall", 200, 50)],
  }

  expect render(ceremony, plans.make(ceremony)).contains("""
    ========
    ! No. 3 Greys waits 0 m behind No. 1 Pipes in Mews. Keep the band silent there.


    """)
}

test "a band that marches past waiting horses is warned of" {
  groups = [band("Pipes", 30), walkers("Guests", 200), nervous_horses("Greys", 20)]
  ceremony = Ceremony {
    ..ceremony_of(groups),
    streets: [street("Mews", 20, 20), street("Mall", 230, 200)],
  }

  expect render(ceremony, plans.make(ceremony)).contains("""
    ========
    ! No. 1 Pipes comes within 0 m of No. 3 Greys, which waits in Mews. Keep the band silent there.


    """)
}

test "a band that joins further on is warned of only if its junction is too near the horses" {
  groups = [band("Pipes", 30), walkers("Guests", 200), nervous_horses("Greys", 20)]
  apart = each(0, 99, 100)
  streets = [street("Mall", 230, 20), street("Mews", 20, 20 + apart)]
  ceremony = Ceremony { ..ceremony_of(groups), streets }
  printed = render(ceremony, plans.make(ceremony))

  // It's at the top, and on two cards.
  expect printed.count("! No. 1 Pipes comes within {apart} m of No. 3 Greys")
    == 3 * Int(apart < 100)
  expect printed.contains("Warnings") == (apart < 100)
}

test "two bands may wait together" {
  groups = [band("Pipes"), walkers("Guests", 200), band("Drums")]
  ceremony = Ceremony {
    ..ceremony_of(groups),
    streets: [street("Mews", 20), street("Mall", 200, 50)],
  }

  expect not render(ceremony, plans.make(ceremony)).contains("Warnings")
}

test "an order isn't called the best if a better one wasn't ruled out" {
  ceremony = ceremony_of([band("Pipes"), band("Drums")])
  printed = render(ceremony, Plan { ..plans.make(ceremony), is_best_order: false })
  expect printed.contains("! This is the best-spaced order that was found. There were too many")
  expect not printed.contains("No order that keeps")
}

test "a small gap is warned of last, if any group has another to follow" {
  spacing = Spacing { gap: 0 }
  pair = Ceremony { ..ceremony_of([nervous_horses("Greys"), band("Pipes")]), spacing }
  expect render(pair, plans.make(pair)).contains("""
    ========
    ! No. 2 Pipes marches 0 m behind No. 1 Greys, and should be 100 m away.
    ! No order that keeps the precedence is better spaced.
    ! No. 2 Pipes waits 0 m behind No. 1 Greys in Mall. Keep the band silent there.
    ! A gap of 0 m is under two seconds' march, so groups may have to check their step.


    """)

  alone = Ceremony { ..ceremony_of([band("Pipes")]), spacing }
  expect not render(alone, plans.make(alone)).contains("Warnings")
}

test "a gap is too small as soon as the column marches further in two seconds" {
  pace = each(299, 300, 301)
  ceremony = ceremony_of([walkers("A", pace: pace), walkers("B", pace: 900)])
  expect render(ceremony, plans.make(ceremony)).contains("! A gap of 10 m") == (pace == 301)
}

test "a card doesn't get a warning just because another group's name has its label in it" {
  groups = [walkers("Guests"), band("No. 1 Guests", rank: 1), band("Drums", rank: 2)]
  ceremony = ceremony_of(groups, [:first(0)])
  printed = render(ceremony, plans.make(ceremony))
  expect printed.count("! No. 3 Drums marches 10 m behind No. 2 No. 1 Guests,") == 3
  expect printed.contains("You lead the procession.\n10:00:00  Cross the start line.\n\n")
}

test "doubt about the streets comes before the warning for a small gap, and is on no card" {
  groups = [nervous_horses("Greys"), band("Pipes")]
  ceremony = Ceremony { ..ceremony_of(groups), spacing: Spacing { gap: 0 } }
  printed = render(ceremony, Plan { ..plans.make(ceremony), has_safest_streets: false })
  expect printed.count("These are the safest streets") == 1
  expect printed.contains("""
    ! No. 2 Pipes waits 0 m behind No. 1 Greys in Mall. Keep the band silent there.
    ! These are the safest streets that were found. There were too many to try them all.
    ! A gap of 0 m is under two seconds' march, so groups may have to check their step.
    """)
}
