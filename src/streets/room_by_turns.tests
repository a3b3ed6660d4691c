import ../ceremony { Ceremony }
import ../testing/samples { assembly_of, ceremony_of, street, walkers }

test "groups that don't fit in marching order may fit in another" {
  groups = [walkers("A", 20), walkers("B", 30), walkers("C", 10)]
  streets = [street("X", 40), street("Y", 20, 50)]
  assembly = assembly_of(Ceremony { ..ceremony_of(groups), streets })
  expect fill(assembly, [0, 1, 2]) is none
  expect fill(assembly, [1, 2, 0]) == [1, 0, 0]
}

test "tied groups take a street together, at the first of their turns" {
  groups = [walkers("A", 10), walkers("B", 20), walkers("C", 10)]
  streets = [street("X", 20), street("Y", 20, 50)]
  assembly = assembly_of(Ceremony { ..ceremony_of(groups, [:wait_together(2, 0)]), streets })
  expect fill(assembly, [0, 1, 2]) == [0, 1, 0]
  expect fill(assembly, [1, 2, 0]) == [1, 0, 1]
}
