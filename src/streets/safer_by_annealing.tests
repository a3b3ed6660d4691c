import ../ceremony { Ceremony, Street }
import ../indexes { indexes_below }
import ../testing/models { model_keeps_limits, model_total }
import ../testing/parades { crowded, parade, with_fair_limits }
import ../testing/samples {
  assembly_of, band, ceremony_of, first_spots, nervous_horses, street, walkers,
}

// Returns the totals before and after.
fn anneal(ceremony: Ceremony, steps_per_group: Int) -> (Int, Int) {
  (groups, assembly) = (ceremony.groups, assembly_of(ceremony))
  assigned = first_spots(ceremony).map(spot => spot.street)
  before = model_total(ceremony, groups, assigned) else panic("no street is overfull")
  var best = Proposal { assigned, total: before }
  improve(assembly, edit best, steps_per_group)

  after = model_total(ceremony, groups, best.assigned) else panic("no street is overfull")
  expect best.total == after
  expect model_keeps_limits(ceremony, indexes_below(groups.size), best.assigned)
  (before, after)
}

test "annealing overfills no street, keeps count of the cost and never adds to it" (seed: u32) {
  for ceremony in [parade(seed, most_groups: 16, most_streets: 5), crowded(seed, 20, 6, 60)] {
    (before, after) = anneal(ceremony, 2_000)
    expect after <= before
  }
}

test "annealing keeps every limit" (seed: u32) {
  (before, after) = anneal(with_fair_limits(seed, crowded(seed, 20, 6, 200)), 2_000)
  expect after <= before
}

test "annealing moves a whole chain, to the one calm street that it may use" {
  groups = [band("B"), walkers("W"), nervous_horses("H")]
  streets = [
    Street { ..street("X", 10), admits: [:band] },
    street("Y", 20, 10),
    Street { ..street("Z", 20, 500), admits: [:horses] },
    street("Far", 20, 600),
  ]
  expect anneal(Ceremony { ..ceremony_of(groups, [:wait_together(1, 2)]), streets }, 2_000)
    == (6400, 0)
}

test "annealing parts every band from the horses in a long column, where there's a way" {
  // There's room for 100 m of walkers at the front of each street, and behind them for the bands in
  // the even streets and the horses in the odd ones.
  seed = u32(each(1, 2, 3))
  rest = crowded(seed, 54, 1, 1).groups
  var rooms = List.filled(6, 130)
  for at, group in rest { rooms[at % 3 * 2 + Int(group.is_nervous)] += group.length }

  (before, after) = anneal(
    Ceremony {
      ..ceremony_of(List.filled_by(6, at => walkers("W{at}", 100)) + rest),
      streets: List.filled_by(6, at => street("S{at}", rooms[at], 30 * at)),
    },
    50_000,
  )
  expect before > 0 and after == 0
}
