// Random ceremonies that are known to have a plan. Each is built around a hidden order and a hidden
// way to park, so a refusal is always a bug, and no test is skipped for want of a plan.
import random { Rng }
import ../ceremony { Ceremony, Group, Kind, Rule, Seniors, Spacing, Street }
import ../indexes { indexes_below }
import ./samples { band, ceremony_of, nervous_horses, park_untied, street, walkers }

// The first two are life-size. The others make a second's march very long or very short.
table Scale | meters: Int | slowest: Int | fastest: Int {
  usual     | 150         | 40           | 130
  uniform   | 150         | 68           | 71
  tiny      | 4           | 20           | 400
  crawling  | 10_000      | 1            | 9
  racing    | 10_000      | 500          | 1_000_000
}

// The groups are named G0, G1 and so on, as they're listed, and the streets S0, S1 and so on.
pub fn parade(seed: u32, most_groups: Int = 7, most_streets: Int = 3) -> Ceremony {
  var rng = random.new(seed)
  scale = if rng.chance(0.3) { Scale.usual } else { pick(edit rng, Scale.all) }
  seniors = pick(edit rng, Seniors.all)
  var groups = List.filled_by(rng.between(1, most_groups), at => group(edit rng, at, scale))
  var order = indexes_below(groups.size)
  rng.shuffle(edit order)

  var rank = 1
  for at in if seniors == :first { copy order } else { order.reversed() } {
    if rng.chance(0.4) { groups[at].rank = rank }
    rank += rng.below(2)
  }

  Ceremony {
    title: "Parade",
    start: pick(edit rng, [0, 86_399, rng.below(86_400)]),
    seniors,
    spacing: Spacing {
      gap: pick(edit rng, [0, 0, 1, 2, 10, rng.below(scale.meters)]),
      between_bands: rng.below(2 * scale.meters),
      band_to_nervous_horses: rng.below(2 * scale.meters),
    },
    rules: List.filled_by(rng.below(groups.size / 2 + 1), _ => rule_kept_by(edit rng, order)),
    streets: streets_for(edit rng, groups, rng.between(1, most_streets), scale),
    groups,
  }
}

// A test's seed stands for this many parades, since a slip in rounding shows in few of them.
pub fn parades(seed: u32) -> List<Ceremony> {
  var rng = random.new(seed)
  List.filled_by(10, _ => parade(u32.wrap(rng.next())))
}

// Some have limits, some an end, some both and some neither.
pub fn parades_of_every_sort(seed: u32) -> List<Ceremony> {
  free = parades(seed)
  untimed = free + List.filled_by(4, at => with_fair_limits(seed +% u32(at), free[at]))
  untimed + List.filled_by(6, at => with_fair_end(seed +% u32(at), untimed[6 + at]))
}

// Many bands and nervous horses in a fixed order, with streets that have up to `spare` meters over.
pub fn crowded(seed: u32, groups: Int, streets: Int, spare: Int) -> Ceremony {
  var rng = random.new(seed)
  column = List.filled_by(groups, at => match rng.below(3) {
    0 => band("G{at}", rng.between(10, 60), at + 1)
    1 => nervous_horses("G{at}", rng.between(10, 60), at + 1)
    else => walkers("G{at}", rng.between(10, 90), at + 1)
  })

  var rooms = List.filled_by(streets, _ => rng.between(1, spare))
  for group in column { rooms[rng.below(streets)] += group.length }
  Ceremony {
    ..ceremony_of(column),
    streets: List.filled_by(streets, at => street("S{at}", rooms[at], 20 * rng.below(4 * streets))),
  }
}

pub fn column_length(ceremony: Ceremony) -> Int {
  ceremony.groups.sum(each => each.length) + ceremony.spacing.gap * (ceremony.groups.size - 1)
}

pub fn slowest_pace(ceremony: Ceremony) -> Int {
  ceremony.groups.map(each => Int(each.pace)).min() else panic("there's a group")
}

// Adds an end that every group can keep up with, unless the column takes all day to pass.
pub fn with_fair_end(seed: u32, ceremony: Ceremony) -> Ceremony {
  var rng = random.new(seed)
  least = (column_length(ceremony) * 60).ceil_div(slowest_pace(ceremony))
  if least > 86_399 { return ceremony }

  most = pick(edit rng, [least, least + 2, 2 * least, 10 * least, 86_399])
  Ceremony { ..ceremony, slot: rng.between(least, min(most, 86_399)) }
}

// Adds limits at random, so the ceremony may no longer have a plan.
pub fn with_any_limits(seed: u32, take ceremony: Ceremony) -> Ceremony {
  var rng = random.new(seed), limited = ceremony
  odds = pick(edit rng, [0.1, 0.25, 0.5])
  names = limited.streets.map(street => street.name)
  for edit each in limited.groups {
    if rng.chance(odds) { each.width = rng.between(2, 4) }
    if rng.chance(odds) { each.waits_in = some_of(edit rng, names) }
  }

  for edit street in limited.streets {
    if rng.chance(odds) { street.width = rng.between(2, 4) }
    if rng.chance(odds) { street.admits = some_of(edit rng, Kind.all) }
  }

  for a in 0..limited.groups.size {
    b = rng.below(limited.groups.size)
    if a != b and rng.chance(odds) {
      limited.rules.insert(rng.below(limited.rules.size + 1), :wait_together(a, b))
    }
  }

  limited
}

// Adds limits at random, and then eases those that would bar a group from its street in `homes`.
pub fn with_limits_around(seed: u32, ceremony: Ceremony, homes: [Size]) -> Ceremony {
  var limited = with_any_limits(seed, ceremony)
  for at, edit each in limited.groups {
    edit home = limited.streets[homes[at]]
    if edit each.waits_in is some(names) { names = names + [home.name] }
    if edit home.admits is some(kinds) { kinds = kinds + [each.kind] }
    if each.width is some(width) { home.width = home.width.map(meters => max(meters, width)) }
  }

  limited.rules.retain(rule => not (rule is :wait_together(a, b) and homes[a] != homes[b]))
  limited
}

// Adds limits that leave the ceremony a plan. They're built around the streets filled from the
// other end, so that they don't just allow what would have happened anyway.
pub fn with_fair_limits(seed: u32, ceremony: Ceremony) -> Ceremony {
  mirrored = ceremony.streets.map(each => Street { ..each, junction: 1_000_000 - each.junction })
  spots = park_untied(ceremony.groups, mirrored) catch _ { panic("the groups fit") }
  with_limits_around(seed, ceremony, spots.map(spot => spot.street))
}

// Returns at least one of the choices, and often the same one twice.
fn some_of<T: Copy>(edit rng: Rng, choices: [T]) -> List<T> {
  List.filled_by(rng.between(1, 2 * choices.size), _ => pick(edit rng, choices))
}

fn pick<T: Copy>(edit rng: Rng, choices: [T]) -> T { choices[rng.below(choices.size)] }

fn group(edit rng: Rng, at: Int, scale: Scale) -> Group {
  kind = pick(edit rng, Kind.all)
  Group {
    name: "G{at}",
    kind,
    length: rng.between(1, scale.meters),
    pace: rng.between(scale.slowest, scale.fastest),
    is_nervous: kind.has_horses and rng.chance(0.5),
  }
}

fn rule_kept_by(edit rng: Rng, order: [Size]) -> Rule {
  behind = rng.between(1, order.size - 1)
  match rng.below(4) {
    0 => :first(order[0])
    1 => :last(order[order.size - 1])
    2 => :before(order[rng.below(behind)], order[behind])
    else => :directly_before(order[behind - 1], order[behind])
  }
}

fn streets_for(edit rng: Rng, groups: [Group], count: Int, scale: Scale) -> List<Street> {
  var lengths = List.filled_by(count, _ => pick(edit rng, [0, rng.below(scale.meters)]))
  for each in groups { lengths[rng.below(count)] += each.length }
  List.filled_by(count, at => Street {
    name: "S{at}",
    length: max(lengths[at], 1),
    junction: pick(edit rng, [0, scale.meters, rng.below(3 * scale.meters)]),
  })
}

// Writes the marshal's file as README.md describes it, without the program's help.
pub fn file_of(ceremony: Ceremony) -> Text {
  (start, spacing) = (ceremony.start, ceremony.spacing)
  end = ceremony.slot.map(slot => " \"end\": \"{time_of_day(start + slot)}\",") else ""
  groups = ceremony.groups.map(each => {
    rank = each.rank.map(number => ", \"rank\": {number}") else ""
    limits =
      width_field(each.width) + (each.waits_in.map(names => list_field("waits_in", names)) else "")
    """
      \{"name": "{each.name}", "kind": "{each.kind.name}", "length": {each.length},
        "pace": {each.pace}, "nervous": {each.is_nervous}{rank}{limits}}
      """
  })

  rules = ceremony.rules.map(rule => match rule {
    :first(a) => "\{\"first\": \"G{a}\"}"
    :last(a) => "\{\"last\": \"G{a}\"}"
    :before(a, b) => "\{\"before\": [\"G{a}\", \"G{b}\"]}"
    :directly_before(a, b) => "\{\"directly_before\": [\"G{a}\", \"G{b}\"]}"
    :wait_together(a, b) => "\{\"wait_together\": [\"G{a}\", \"G{b}\"]}"
  })

  streets = ceremony.streets.map(each => {
    admits =
      each.admits.map(kinds => list_field("admits", kinds.map(kind => Text(kind.name)))) else ""
    """
      \{"name": "{each.name}", "length": {each.length},
        "junction": {each.junction}{width_field(each.width)}{admits}}
      """
  })

  """
    \{
      "title": "{ceremony.title}",
      "start": "{time_of_day(start)}",{end}
      "seniors": "{ceremony.seniors.name}",
      "spacing": \{"gap": {spacing.gap}, "between_bands": {spacing.between_bands},
        "band_to_nervous_horses": {spacing.band_to_nervous_horses}},
      "groups": [{groups.join(",\n")}],
      "rules": [{rules.join(", ")}],
      "streets": [{streets.join(", ")}]
    }
    """
}

fn time_of_day(second: Int) -> Text {
  "{second / 3600 % 24}:{(second / 60 % 60).zero_pad(2)}:{(second % 60).zero_pad(2)}"
}

fn width_field(width: Int?) -> Text { width.map(meters => ", \"width\": {meters}") else "" }

fn list_field<T: Shown>(name: Str, items: [T]) -> Text {
  ", \"{name}\": [{items.map(item => "\"{item}\"").join(", ")}]"
}
