// Checks that marking horses as nervous never costs a ceremony its plan. That's only in doubt when
// the search for room gives up, so it's given next to no steps.
import random
import ../ceremony { Ceremony, Group }
import ../effort { Effort }
import ../indexes { indexes_below }
import ../ordering
import ../plan
import ../testing/parades { parade, with_limits_around }
import ../testing/samples { street }

fn hasty(steps: Int) -> Effort {
  Effort { packing_steps: steps, trades: steps, by_group_steps: steps, safer_steps_per_group: 0 }
}

fn unafraid(ceremony: Ceremony) -> Ceremony {
  Ceremony { ..ceremony, groups: ceremony.groups.map(each => Group { ..each, is_nervous: false }) }
}

// Returns the ceremony with new streets, each filled exactly by the next few groups of `order`. It
// comes once with no limits, and once with some.
fn exact_fits(seed: u32, ceremony: Ceremony, order: [Size]) -> List<Ceremony> {
  var rng = random.new(seed), fitted = Ceremony { ..ceremony, streets: [] }
  var homes = List.filled(order.size, Size(0))
  for at, run in order.chunks(rng.between(2, 4)) {
    length = run.sum(group => ceremony.groups[group].length)
    fitted.streets.push(street("S{at}", length, 50 * at))
    for group in run { homes[group] = at }
  }

  [fitted, with_limits_around(seed, fitted, homes)]
}

test "streets that calm groups fill in turn get a plan, whichever horses are nervous" (seed: u32) {
  drawn = parade(seed, most_groups: 9)
  for ceremony in exact_fits(seed, drawn, ordering.choose(unafraid(drawn)).order) {
    expect plan.make(unafraid(ceremony), hasty(0)) succeeds
    expect plan.make(ceremony, hasty(0)) succeeds
  }
}

test "however soon the search for room gives up, nervous horses get a plan if calm ones do" (
  seed: u32,
) {
  drawn = parade(seed, most_groups: 9)
  for ceremony in exact_fits(seed, drawn, indexes_below(drawn.groups.size)) {
    for steps in [0, 10, 30, 100, 300] {
      _ = plan.make(unafraid(ceremony), hasty(steps)) catch _ { continue }
      expect plan.make(ceremony, hasty(steps)) succeeds
    }
  }
}
