// Makes the streets safer for horses when there are too many choices to try, by simulated
// annealing. No move ever overfills a street.
import random
import ./annealing
import ./ceremony { Distance, Group, Street }
import ./layout { Layout, Proposal }

// About what it costs to draw a move.
const steps_per_draw = 20

pub fn improve(
  wanted: Distance,
  groups: [Group],
  streets: [Street],
  edit best: Proposal,
  steps_per_group: Int = 150_000,
) {
  if streets.size < 2 { return }

  var layout = Layout.new(wanted, groups, streets), total: i128 = 0
  for place, street in best.assigned { total += layout.push(place, street) }

  var rng = random.new(1), movers = List<Size>(), draws = 0
  budget = steps_per_group * groups.size
  hottest = F64(wanted).powi(2) / 4.0
  while best.total > 0 {
    spent = layout.work + draws * steps_per_draw
    if spent >= budget { break }
    draws += 1

    // One group moves, and up to two more from either street, since tight ones need an even trade.
    first = rng.below(groups.size)
    a = layout.spots[first].street
    b = (a + 1 + rng.below(streets.size - 1)) % streets.size
    movers.clear()
    movers.push(first)
    for _ in 0..rng.below(4) {
      queue = layout.queues[if rng.chance(0.7) { b } else { a }]
      if rng.choice(queue) is some(place) { movers.push_unique(place) }
    }

    meters_to_b = movers.sum(place => {
      if layout.spots[place].street == a { groups[place].length } else { -groups[place].length }
    })

    if meters_to_b > layout.rooms[b] or -meters_to_b > layout.rooms[a] { continue }

    cost_before = layout.cost_around(a, b, movers)
    layout.exchange(a, b, movers)
    change = layout.cost_around(a, b, movers) - cost_before
    if F64(change) <= annealing.tolerance(hottest, F64(spent) / F64(budget), rng.float()) {
      total += change
      if total < best.total { best = Proposal { assigned: layout.assigned(), total } }
    } else {
      layout.exchange(a, b, movers)
    }
  }
}
