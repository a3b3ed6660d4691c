import random
import ./ceremony { Group, Spacing }
import ./testing/models { all_orders, model_allows }
import ./testing/parades { parade }
import ./testing/samples { Drawn, band, ceremony_of, nervous_horses, walkers }

fn names(ceremony: Ceremony) -> Text {
  choose(ceremony).order.map(group => ceremony.groups[group].name).join(" ")
}

// The totals that README.md describes, worked out pair by pair: the horses', and then the bands'.
fn model_strain(ceremony: Ceremony, order: [Size]) -> (Int, Int) {
  groups = order.map(group => ceremony.groups[group])
  spacing = ceremony.spacing
  var for_horses = 0, for_bands = 0
  for i, ahead in groups {
    var distance: Int = spacing.gap
    for behind in groups[i + 1..] {
      bands = [ahead, behind].count(group => group.kind == :band)
      if bands == 2 and distance < spacing.between_bands {
        for_bands += (spacing.between_bands - distance).pow(2)
      }

      is_nervous = ahead.is_nervous or behind.is_nervous
      if bands == 1 and is_nervous and distance < spacing.band_to_nervous_horses {
        for_horses += (spacing.band_to_nervous_horses - distance).pow(2)
      }

      distance += behind.length + spacing.gap
    }
  }

  (for_horses, for_bands)
}

test "an order that's well spaced as it's listed is kept" {
  expect names(ceremony_of([walkers("V"), band("A"), walkers("W", 200), band("B")])) == "V A W B"
}

test "other groups go between bands and nervous horses" {
  groups = [band("A"), band("B"), nervous_horses("H"), walkers("V", 130), walkers("W", 80)]
  expect names(ceremony_of(groups)) == "A V B W H"
}

test "precedence isn't broken to improve spacing" {
  expect names(ceremony_of([band("A", rank: 1), band("B", rank: 2), walkers("W", 200, rank: 3)]))
    == "A B W"
  expect names(ceremony_of([band("A"), band("B"), walkers("W", 200)], [:directly_before(0, 1)]))
    == "A B W"
}

test "a small ceremony gets the best order that the precedence allows" (drawn: Drawn) {
  ceremony = drawn.ceremony()
  allowed = all_orders(ceremony.groups.size).filter(order => model_allows(ceremony, order))
  choice = choose(ceremony) catch _ {
    expect allowed.is_empty()
    return
  }

  expect choice.is_best and allowed.has(choice.order)
  expect allowed.map(order => model_strain(ceremony, order)).min()
    == model_strain(ceremony, choice.order)
}

test "the best order is found whatever the gap and the distances that are asked for" (seed: u32) {
  ceremony = parade(seed, most_groups: 6)
  allowed = all_orders(ceremony.groups.size).filter(order => model_allows(ceremony, order))
  choice = choose(ceremony)
  expect choice.is_best and allowed.has(choice.order)
  expect allowed.map(order => model_strain(ceremony, order)).min()
    == model_strain(ceremony, choice.order)
}

// Bands, nervous horses and too few walkers to keep them all apart.
fn short_of_walkers(seed: u32, count: Int) -> Ceremony {
  var rng = random.new(seed)
  ceremony_of(List.filled_by(count, at => {
    (length, rank) = (rng.between(10, 90), if rng.chance(0.5) { rng.between(1, 4) } else { none })
    match at % 5 {
      0 | 1 => band("G{at}", length, rank)
      2 => nervous_horses("G{at}", length, rank)
      else => walkers("G{at}", length, rank)
    }
  }))
}

test "how far apart the bands should be makes no difference to the horses" (seed: u32) {
  ceremony = short_of_walkers(seed, 7)
  indifferent = Ceremony { ..ceremony, spacing: Spacing { between_bands: 0 } }
  expect model_strain(ceremony, choose(ceremony).order).0
    == model_strain(ceremony, choose(indifferent).order).0
}

test "horses come first in a column that's too long to search in full" {
  // In each stretch, the horses are only clear of the bands if both short groups go between them.
  var groups = List<Group>()
  for at in 0..6 {
    rank = 1 + 4 * at
    groups.extend([
      nervous_horses("H{at}", 20, rank),
      band("A{at}", 30, rank + 1),
      band("B{at}", 30, rank + 2),
      walkers("V{at}", 35),
      walkers("W{at}", 35),
      walkers("X{at}", 150, rank + 3),
    ])
  }

  ceremony = ceremony_of(groups)
  choice = choose(ceremony)
  expect model_allows(ceremony, choice.order)
  expect model_strain(ceremony, choice.order) == (0, 6 * 140 * 140)
}

test "a search that's cut short doesn't call its order the best" {
  expect not choose(ceremony_of(List.filled_by(14, at => band("B{at}", 10 + at)))).is_best
}

test "a long column with just enough walkers to part its bands is perfectly spaced" {
  // Each rank needs a long and a short group, or two of middling length, in each of its gaps.
  var groups = List<Group>()
  for rank in 1..=6 {
    for at in 0..4 { groups.push(band("B{rank}.{at}", 30, rank)) }
    for at, length in [20, 20, 60, 60, 60, 60, 100, 100] {
      groups.push(walkers("W{rank}.{at}", length, rank))
    }
  }

  ceremony = ceremony_of(groups)
  choice = choose(ceremony)
  expect model_allows(ceremony, choice.order)
  expect choice.is_best and model_strain(ceremony, choice.order) == (0, 0)
}
