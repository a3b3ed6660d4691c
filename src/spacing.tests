import ./pairs { Crowding }
import ./testing/samples { band, nervous_horses, walkers }

fn crowding(groups: [Group]) -> List<Crowding> {
  spacing = Spacing { gap: 10, between_bands: 50, band_to_nervous_horses: 30 }
  find_crowding(spacing, groups, offsets(groups, spacing.gap))
}

expect offsets([walkers("A", 20), walkers("B", 7), walkers("C", 1)], 5) == [0, 25, 37]

test "distance is measured from tail to head, and exactly enough is enough" {
  expect crowding([band("A"), walkers("W", 30), band("B")]).is_empty()
  expect crowding([band("A"), walkers("W", 29), band("B")])
    == [Crowding { ahead: 0, behind: 2, distance: 49, wanted: 50 }]
}

test "nervous horses mind a band on either side" {
  expect crowding([band("A", 20), nervous_horses("H", 40), band("B")]) == [
    Crowding { ahead: 0, behind: 1, distance: 10, wanted: 30 },
    Crowding { ahead: 1, behind: 2, distance: 10, wanted: 30 },
  ]
}

test "steady horses don't mind a band, and nervous ones don't mind each other" {
  steady = Group { ..nervous_horses("H"), is_nervous: false }
  expect crowding([band("A"), steady]).is_empty()
  expect crowding([nervous_horses("H"), nervous_horses("I")]).is_empty()
}
