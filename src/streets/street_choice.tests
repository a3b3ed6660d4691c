// Checks that the streets keep bands as far from nervous horses as any choice of streets would.
import random
import ../ceremony { Group, Kind, Street }
import ../misfits { Misfit }
import ../plan as plans { Plan }
import ../report
import ../testing/models { model_best, model_total }
import ../testing/parades { crowded, parade, with_any_limits, with_fair_limits }
import ../testing/printout { too_many_streets }
import ../testing/samples { band, ceremony_of, nervous_horses, park_untied, street, walkers }

fn total_of(ceremony: Ceremony, plan: Plan) -> Int {
  model_total(ceremony, plan.groups, plan.spots.map(spot => spot.street))
    else panic("no street is overfull")
}

// Plans the ceremony, and compares its total with the model's. The sheets mustn't be in doubt.
fn expect_safest(ceremony: Ceremony) {
  plan = plans.make(ceremony)
  expect model_best(ceremony, plan.order)?.total == total_of(ceremony, plan)
  expect not report.render(ceremony, plan).contains(too_many_streets)
}

// With limits, a tie is settled too, so the plan has to have the model's very streets.
fn expect_nearest_of_safest(ceremony: Ceremony, effort: Effort = Effort {}) {
  plan = plans.make(ceremony, effort)
  expect model_best(ceremony, plan.order)?.assigned == plan.spots.map(spot => spot.street)
  expect not report.render(ceremony, plan).contains(too_many_streets)
}

test "no streets are safer for the horses, whatever the lengths and distances" (seed: u32) {
  expect_safest(parade(seed, most_groups: 8, most_streets: 4))
}

test "no streets are safer for the horses, however much room there is" (seed: u32) {
  for spare in [1, 40, 300] { expect_safest(crowded(seed, 7, 3, spare)) }
}

test "no streets are safer for ten groups in four streets" {
  expect_safest(crowded(each(1, 2, 3), 10, 4, 60))
}

test "no streets that keep the limits are safer for the horses" (seed: u32) {
  expect_safest(with_fair_limits(seed, parade(seed, most_groups: 8, most_streets: 4)))
  for spare in [40, 300] {
    expect_safest(with_fair_limits(seed, crowded(seed, 7, 3, spare)))
  }
}

test "no streets that keep the limits are safer for ten groups in four streets" {
  seed = u32(each(1, 2, 3, 4))
  expect_safest(with_fair_limits(seed, crowded(seed, 10, 4, 200)))
}

test "wherever the searches are cut short, the sheets say so if safer streets exist" (seed: u32) {
  free = crowded(seed, 7, 3, 60)
  for ceremony in [free, with_fair_limits(seed, free)] {
    least = model_best(ceremony, plans.make(ceremony).order)?.total
    for steps in [0, 100, 1_000, 10_000] {
      effort = Effort {
        by_group_steps: steps,
        safer_steps_per_group: steps / 10,
        by_street_steps: steps,
      }

      plan = plans.make(ceremony, effort)
      lines = report.render(ceremony, plan).lines()
      if not lines.has(too_many_streets) {
        expect total_of(ceremony, plan) == least
        continue
      }

      // It comes once, after the last warning in the streets.
      expect lines.count(line => line == too_many_streets) == 1
      top = lines[..lines.find("Order of march") else panic("there's an order")]
      expect top.find_last_where(line => line.ends_with("silent there.")) is some(last)
        and top[last + 1] == too_many_streets
    }
  }
}

test "limits are refused only if no choice of streets keeps them" (seed: u32) {
  for spare in [20, 100, 300] {
    ceremony = with_any_limits(seed, crowded(seed, 7, 4, spare))
    order = ordering.choose(ceremony).order
    if model_best(ceremony, order) is some(best) {
      expect total_of(ceremony, plans.make(ceremony)) == best.total
    } else {
      expect plans.make(ceremony) fails Misfit(_) | NoRoom.no_way_to_share
    }
  }
}

// Adds a street that's too narrow for the first group, so that some limit bars something.
fn with_alley(take ceremony: Ceremony) -> Ceremony {
  var limited = ceremony
  limited.streets.push(Street { ..street("Alley", 1), width: 1 })
  limited.groups[0].width = limited.groups[0].width else 2
  limited
}

test "of the safest streets that keep the limits, the nearest the start line are taken" (
  seed: u32,
) {
  for free in [parade(seed, most_groups: 7, most_streets: 3), crowded(seed, 7, 3, 150)] {
    ceremony = with_alley(with_fair_limits(seed, free))
    expect_nearest_of_safest(ceremony)
  }
}

// Moves the streets to a few junctions, so that most share theirs with another.
fn at_crossroads(seed: u32, ceremony: Ceremony) -> Ceremony {
  var rng = random.new(seed)
  streets = ceremony.streets.map(each => Street { ..each, junction: 60 * rng.below(3) })
  Ceremony { ..ceremony, streets }
}

test "the nearest streets are taken when several meet the route at one junction" (seed: u32) {
  for free in [parade(seed, most_groups: 7, most_streets: 4), crowded(seed, 7, 4, 100)] {
    ceremony = with_alley(with_fair_limits(seed, at_crossroads(seed, free)))
    expect_nearest_of_safest(ceremony)
  }
}

test "the nearest streets are taken for ten groups in four streets at crossroads" {
  seed = u32(each(1..=8))
  var ceremony = with_fair_limits(seed, at_crossroads(seed, crowded(seed, 10, 4, 100)))

  // An alley would be a fifth street, so a list makes sure that some limit bars something.
  home = ceremony.streets[plans.make(ceremony).spots[9].street].name
  ceremony.groups[9].waits_in = [home]
  expect_nearest_of_safest(ceremony)
}

test "with no steps for the other searches, the one by street finds the safest streets and the nearest" (
  seed: u32,
) {
  sorts = [parade(seed, most_groups: 8, most_streets: 4), crowded(seed, 7, 4, 100)]
  for free in sorts + sorts.map(each => at_crossroads(seed, each)) {
    ceremony = with_alley(with_fair_limits(seed, free))
    expect_nearest_of_safest(ceremony, Effort { by_group_steps: 0, safer_steps_per_group: 0 })
  }
}

test "limits that bar nothing change no group's spot" (seed: u32) {
  for free in parades.parades(seed) {
    streets = free.streets.map(each => Street { ..each, width: 3, admits: Kind.all })
    expect plans.make(Ceremony { ..free, streets }).spots == plans.make(free).spots
  }
}

test "limits make no difference to the order" (seed: u32) {
  ceremony = parade(seed, most_groups: 8, most_streets: 4)
  expect plans.make(with_fair_limits(seed, ceremony)).order == plans.make(ceremony).order
}

test "streets that need no warning as they're first filled are kept" (seed: u32) {
  for ceremony in parades.parades(seed) {
    plan = plans.make(ceremony)
    first = park_untied(plan.groups, ceremony.streets)
    if model_total(ceremony, plan.groups, first.map(spot => spot.street)) == 0 {
      expect plan.spots == first
    }
  }
}

test "the streets make no difference to the order" (seed: u32) {
  ceremony = parade(seed, most_groups: 8, most_streets: 4)
  roomy = Ceremony { ..ceremony, streets: [street("Mall", 1_000_000)] }
  expect plans.make(ceremony).order == plans.make(roomy).order
}

test "a column with too many choices of street to try needs no warning if there's a way" {
  // Each four groups fit a street, with the band 100 m from the route and from the horses.
  var groups = List<Group>(), streets = List<Street>()
  for at in 0..8 {
    rank = 1 + 4 * at
    groups.extend([
      walkers("V{at}", 100, rank),
      band("B{at}", 30, rank + 1),
      walkers("W{at}", 100, rank + 2),
      nervous_horses("H{at}", 20, rank + 3),
    ])

    streets.push(street("S{at}", 260, 10 * at))
  }

  ceremony = Ceremony { ..ceremony_of(groups), streets }
  expect total_of(ceremony, plans.make(ceremony)) == 0
}
