// Checks the streets for variations on the jubilee, which has too many choices for a slow model.
import random { Rng }
import ./ceremony { Ceremony, Street }
import ./ceremony_file
import ./dealing
import ./effort { Effort, full_effort }
import ./layout { Proposal }
import ./limits
import ./parties { Parties }
import ./plan as plans
import ./reparking
import ./samples { street }

const example: [u8] = embed "../examples/jubilee.json"

fn jubilee() -> Ceremony {
  ceremony_file.parse(example) catch e { panic("{e.message}") }
}

fn varied(edit rng: Rng, length: Int) -> Int {
  rng.between((7 * length).ceil_div(10), 13 * length / 10)
}

// It has any junctions, up to three more streets, and every length changed by up to 30%.
fn variation(seed: u32) -> Ceremony {
  var rng = random.new(seed), ceremony = jubilee()
  for lane in 0..rng.below(4) { ceremony.streets.push(street("Lane {lane}", 200)) }
  for edit group in ceremony.groups { group.length = varied(edit rng, group.length) }

  (step, junctions) = if rng.chance(0.3) { (90, 4) } else { (10, rng.between(20, 100)) }
  for edit each in ceremony.streets {
    each.length = varied(edit rng, each.length)
    each.junction = step * rng.below(junctions)
  }

  ceremony
}

// Given all the steps that it wants, the search that goes group by group can't miss any streets.
// streets.tests compares that search with a model.
test "a variation on the jubilee that needs no warning has the nearest streets that need none" {
  set_time_limit(120s)
  var checked = 0
  for seed in 0..80 {
    ceremony = variation(u32(seed))
    plan = plans.make(ceremony) catch _ { continue }
    if not plan.street_crowding.is_empty() { continue }

    parties = Parties.new(plan.groups, ceremony.streets, limits.ties_by_place(ceremony, plan.order))
    tireless = Effort { reparking_steps: Int.max_value() }
    nearest =
      reparking.draw_nearer(100, plan.groups, ceremony.streets, parties, plan.spots, tireless)
    expect (seed, plan.spots.map(spot => spot.street)) == (seed, nearest.map(spot => spot.street))
    checked += 1
  }

  expect checked >= 30
}

// Lengths and junctions don't come into the count of steps, so this goes for every variation.
test "the jubilee with three more streets is small enough to be dealt out" {
  var ceremony = jubilee()
  for lane in 0..3 { ceremony.streets.push(street("Lane {lane}", 200)) }
  (groups, streets) = (ceremony.groups, ceremony.streets)
  parties = Parties.new(groups, streets, limits.ties(ceremony))
  var best = Proposal { assigned: List.filled(groups.size, Size(0)), total: 0 }
  expect dealing.find_best(100, groups, streets, parties, edit best, full_effort.dealing_steps)
}
