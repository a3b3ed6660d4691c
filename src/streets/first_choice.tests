// Checks the first choice of streets, before any search for safer or nearer ones.
import ../ceremony { Group, Street }
import ../parking { check_lengths }
import ../testing/models { model_can_pack }
import ../testing/parades { parade, parades }
import ../testing/samples {
  band, lengths_of, nervous_horses, park_untied, rooms_of, street, walkers,
}

fn spots(groups: [Group], streets: [Street]) -> List<(Size, Int)> {
  park_untied(groups, streets).map(spot => (spot.street, spot.depth))
}

test "the street nearest the start line fills first" {
  groups = [walkers("A", 30), walkers("B", 30), walkers("C", 20)]
  expect spots(groups, [street("Far", 100, 500), street("Near", 50, 40)])
    == [(1, 0), (0, 0), (1, 30)]
}

test "a band and nervous horses wait in different streets if there's room" {
  groups = [band("B"), nervous_horses("H"), band("C")]
  expect spots(groups, [street("X", 100), street("Y", 100)]) == [(0, 0), (1, 0), (0, 10)]
  expect spots(groups, [street("X", 100)]) == [(0, 0), (0, 10), (0, 20)]
}

test "groups swap streets to part a band from nervous horses" {
  // Filled in turn, the second street would hold the band and the horses.
  groups = [walkers("V"), walkers("W"), band("B"), nervous_horses("H")]
  expect spots(groups, [street("X", 20), street("Y", 20)]) == [(1, 0), (0, 0), (0, 10), (1, 10)]
}

test "no street is overfilled to part them" {
  groups = [walkers("V", 30), band("B"), nervous_horses("H")]
  expect spots(groups, [street("X", 30), street("Y", 39)]) == [(0, 0), (1, 0), (1, 10)]
}

test "streets are filled to the last meter when they have to be" {
  groups = [walkers("A", 20), walkers("B", 20), walkers("C", 30), walkers("D", 30)]
  expect spots(groups, [street("X", 50), street("Y", 50)]) == [(0, 0), (1, 0), (0, 20), (1, 20)]
}

test "each way to lack room has its reason" {
  groups = [walkers("A", 20), walkers("B", 20), walkers("C", 20)]
  expect check_lengths(groups, []) fails :group_too_long("A", 20)
  expect check_lengths(groups, [street("X", 59)]) fails :streets_too_short(60, 59)
  expect park_untied(groups, [street("X", 30), street("Y", 39)]) fails :no_way_to_share
}

test "groups that are known to fit are parked, with more of them than can be tried" (seed: u32) {
  ceremony = parade(seed, most_groups: 16, most_streets: 5)
  expect park_untied(ceremony.groups, ceremony.streets) succeeds
}

test "with a few meters of street moved, groups are refused only if they can't fit" (seed: u32) {
  for ceremony in parades(seed) {
    var streets = copy ceremony.streets
    moved = min(1 + Int(seed) % 3, streets[0].length - 1)
    streets[0].length -= moved
    streets[streets.size - 1].length += moved

    if model_can_pack(lengths_of(ceremony.groups), rooms_of(streets)) {
      expect check_lengths(ceremony.groups, streets) succeeds
      expect park_untied(ceremony.groups, streets) succeeds
    } else {
      expect park_untied(ceremony.groups, streets) fails :no_way_to_share
    }
  }
}
