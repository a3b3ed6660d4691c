import ../effort { full_effort }
import ../indexes { indexes_below }
import ../testing/models { model_keeps_limits, model_total }
import ../testing/parades { crowded, with_fair_limits }
import ../testing/samples { assembly_of, first_spots }
import ./layout { Proposal }
import ./safer_by_annealing

test "parties move nearer the start line until none can for free" (seed: u32) {
  ceremony = with_fair_limits(seed, crowded(seed, 14, 5, 200))
  (groups, streets) = (ceremony.groups, ceremony.streets)
  assembly = assembly_of(ceremony)
  order = indexes_below(groups.size)
  var best = Proposal { assigned: first_spots(ceremony).map(spot => spot.street), total: 0 }

  best.total = model_total(ceremony, groups, best.assigned) else panic("no street is overfull")
  safer_by_annealing.improve(assembly, edit best, 500)

  var assigned = copy best.assigned
  improve(assembly, edit assigned, full_effort.nearer_steps_per_group)
  total = model_total(ceremony, groups, assigned) else panic("no street is overfull")
  expect total <= best.total and model_keeps_limits(ceremony, order, assigned)
  for party in assembly.parties.all {
    for to, nearer in streets {
      if nearer.junction >= streets[assigned[party.members[0]]].junction { continue }
      moved = order.map(at => if party.members.has(at) { Size(to) } else { assigned[at] })
      if model_keeps_limits(ceremony, order, moved)
          and model_total(ceremony, groups, moved) is some(other) {
        expect other > total
      }
    }
  }
}
