// Checks the streets for variations on the jubilee, which has too many choices for a slow model.
import random { Rng }
import ../ceremony { Ceremony, Street }
import ../ceremony_file
import ../effort { Effort, full_effort }
import ../plan as plans
import ../report
import ../testing/models { model_total }
import ../testing/printout { too_many_streets }
import ../testing/samples { assembly_of, street }
import ./assembly { Assembly }
import ./best_by_street
import ./layout { Proposal }
import ./street_choice

const example: [u8] = embed "../../examples/jubilee.json"

fn jubilee() -> Ceremony {
  ceremony_file.parse(example) catch e { panic("{e.message}") }
}

fn varied(edit rng: Rng, length: Int) -> Int {
  rng.between((7 * length).ceil_div(10), 13 * length / 10)
}

// It has any junctions, up to three more streets, and every length changed by up to 30%.
fn variation(seed: u32) -> Ceremony {
  var rng = random.new(seed), ceremony = jubilee()
  for lane in 0..rng.below(4) { ceremony.streets.push(street("Lane {lane}", 200)) }
  for edit group in ceremony.groups { group.length = varied(edit rng, group.length) }

  (step, junctions) = if rng.chance(0.3) { (90, 4) } else { (10, rng.between(20, 100)) }
  for edit each in ceremony.streets {
    each.length = varied(edit rng, each.length)
    each.junction = step * rng.below(junctions)
  }

  ceremony
}

// Given all the steps that it wants, the search that goes group by group can't miss any streets.
// street_choice.tests compares that search with a model.
test "a variation on the jubilee that needs no warning has the nearest streets that need none" {
  set_time_limit(120s)
  var checked = 0
  for seed in 0..80 {
    ceremony = variation(u32(seed))
    plan = plans.make(ceremony) catch _ { continue }
    if not plan.street_crowding.is_empty() { continue }

    tireless = Effort { by_group_steps: Int.max_value() }
    nearest =
      street_choice.repark(Assembly.new(ceremony, plan.order), plan.spots, :nearer, tireless)
    expect (seed, plan.spots.map(spot => spot.street))
      == (seed, nearest.spots.map(spot => spot.street))
    checked += 1
  }

  expect checked >= 30
}

// Lengths and junctions don't come into the count of steps, so this goes for every variation.
test "the jubilee with three more streets is small enough to be searched by street" {
  var ceremony = jubilee()
  for lane in 0..3 { ceremony.streets.push(street("Lane {lane}", 200)) }
  var best = Proposal { assigned: List.filled(ceremony.groups.size, Size(0)), total: 0 }
  expect best_by_street.find(assembly_of(ceremony), edit best, full_effort.by_street_steps)
}

// The lengths are in the file's order. Each street has its length and its junction.
fn resized(lengths: [Int], streets: [(Int, Int)]) -> Ceremony {
  var ceremony = jubilee()
  for at, edit group in ceremony.groups { group.length = lengths[at] }
  for at, (length, junction) in streets {
    if at >= 4 { ceremony.streets.push(street("Lane {at - 3}", length)) }
    ceremony.streets[at].length = length
    ceremony.streets[at].junction = junction
  }

  ceremony
}

// `safest` has each group's street, in marching order.
fn expect_safest_or_told(ceremony: Ceremony, safest: [Size], least: Int) {
  plan = plans.make(ceremony)
  expect model_total(ceremony, plan.groups, safest) == least
  expect model_total(ceremony, plan.groups, plan.spots.map(spot => spot.street)) == least
    or report.render(ceremony, plan).lines().has(too_many_streets)
}

test "with limits, the plan has the safest streets or says that it may not" {
  ceremony = resized(
    [24, 52, 27, 29, 34, 116, 84, 43, 24, 53, 12, 16, 18, 48],
    [(237, 270), (133, 370), (145, 110), (147, 210), (241, 850), (211, 950)],
  )
  expect_safest_or_told(ceremony, [2, 2, 0, 0, 0, 1, 1, 2, 2, 3, 3, 3, 3, 3], 361)
}

test "with no limits, the plan has the safest streets or says that it may not" {
  var ceremony = resized(
    [15, 35, 29, 46, 29, 110, 98, 47, 37, 61, 19, 17, 26, 71],
    [(230, 100), (112, 190), (121, 190), (178, 60)],
  )
  ceremony.rules.retain(rule => rule is not :wait_together(_, _))
  ceremony.streets = ceremony.streets.map(each => street(each.name, each.length, each.junction))
  ceremony.groups[12].waits_in = none
  expect_safest_or_told(ceremony, [2, 2, 0, 1, 3, 0, 0, 1, 1, 3, 3, 0, 0, 2], 0)
}
