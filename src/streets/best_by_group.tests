import ../effort { full_effort }
import ../testing/samples { band, nervous_horses, street, walkers }

test "ten groups in four streets are searched in full, even if nothing can be ruled out early" {
  // Only the last group adds any cost, and it always does.
  groups = [band("B")] + List.filled_by(8, at => walkers("W{at}")) + [nervous_horses("H")]
  streets = List.filled_by(4, at => street("S{at}", 100, 10 * at))
  var best = Proposal { assigned: List.filled(10, Size(0)), total: 1000 * 1000 }
  assembly = Assembly { wanted: 1000, groups, streets, parties: Parties.new(groups, streets, []) }
  expect find(assembly, each(Ties.all), edit best, full_effort.by_group_steps)

  // The horses wait behind all 80 m of walkers, 30 m before the band's junction.
  expect best == Proposal { assigned: [0, 3, 3, 3, 3, 3, 3, 3, 3, 3], total: 890 * 890 }
}
