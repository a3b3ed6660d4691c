// Makes the streets safer for horses when there are too many choices to try, by simulated
// annealing. No move ever overfills a street or breaks a limit.
import random
import ../annealing
import ../indexes { indexes_below }
import ./assembly { Assembly }
import ./layout { Layout, Proposal }

// About what it costs to draw a move.
const steps_per_draw = 20

pub fn improve(assembly: Assembly, edit best: Proposal, steps_per_group: Int) {
  Assembly { wanted, groups, streets, parties } = assembly
  if streets.size < 2 { return }

  var layout = Layout.new(assembly), total: i128 = 0
  for place, street in best.assigned { total += layout.push(place, street) }

  choices =
    parties.all.map(party => indexes_below(streets.size).filter(street => party.may_use[street]))
  var rng = random.new(1), drawn = List<Size>(), movers = List<Size>(), draws = 0
  budget = steps_per_group * groups.size
  hottest = F64(wanted).powi(2) / 4.0
  while best.total > 0 {
    spent = layout.work + draws * steps_per_draw
    if spent >= budget { break }
    draws += 1

    // One party moves, and up to three more from either street, since tight ones need even trades.
    first = rng.below(groups.size)
    a = layout.spots[first].street
    open = choices[parties.indexes[first]]
    if open.size < 2 { continue }
    b = open[(open.partition_point(street => street <= a) + rng.below(open.size - 1)) % open.size]
    drawn.clear()
    drawn.push(parties.indexes[first])
    for _ in 0..rng.below(4) {
      queue = layout.queues[if rng.chance(0.7) { b } else { a }]
      place = rng.choice(queue) else continue
      party = parties.of(place)
      if party.may_use[a] and party.may_use[b] { drawn.push_unique(parties.indexes[place]) }
    }

    meters_to_b = drawn.sum(index => {
      party = parties.all[index]
      if layout.spots[party.members[0]].street == a { party.length } else { -party.length }
    })

    if meters_to_b > layout.rooms[b] or -meters_to_b > layout.rooms[a] { continue }

    movers.clear()
    for index in drawn { movers.extend(parties.all[index].members) }
    cost_before = layout.cost_around(a, b, movers)
    layout.exchange(a, b, movers)
    change = layout.cost_around(a, b, movers) - cost_before
    if F64(change) <= annealing.tolerance(hottest, F64(spent) / F64(budget), rng.float()) {
      total += change
      if total < best.total { best = Proposal { assigned: layout.assigned(), total } }
    } else {
      layout.exchange(a, b, movers)
    }
  }
}
