import ../samples { street, walkers }

test "groups that don't fit in marching order may fit in another" {
  groups = [walkers("A", 20), walkers("B", 30), walkers("C", 10)]
  streets = [street("X", 40), street("Y", 20, 50)]
  parties = Parties.new(groups, streets)
  expect fill_in_turn(groups, streets, parties) is none
  expect fill_out_of_order(groups, streets, parties, [1, 2, 0]) == [1, 0, 0]
}

test "tied groups take a street together, at the first of their turns" {
  groups = [walkers("A", 10), walkers("B", 20), walkers("C", 10)]
  streets = [street("X", 20), street("Y", 20, 50)]
  parties = Parties.new(groups, streets, [(2, 0)])
  expect fill_in_turn(groups, streets, parties) == [0, 1, 0]
  expect fill_out_of_order(groups, streets, parties, [1, 2, 0]) == [1, 0, 1]
}
