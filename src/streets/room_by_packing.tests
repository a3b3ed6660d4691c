import random
import ../testing/models { model_can_pack, model_fits }

type ShortLength = Int where 1 <= it <= 9
type FewLengths = List<ShortLength> where it.size <= 8
type FewWeights = List<ShortLength> where 1 <= it.size <= 4
type Spare = Int where 0 <= it <= 4

// The streets share out little more than the groups' total, so that most cases are close calls.
test "it packs whatever can be packed" (drawn: FewLengths, weights: FewWeights, spare: Spare) {
  lengths = drawn.map(length => Int(length))
  total = lengths.sum() + spare
  rooms = weights.map(weight => (total * weight).ceil_div(weights.sum(each => Int(each))))
  if model_can_pack(lengths, rooms) {
    expect pack(lengths, rooms) is :packed(streets) and model_fits(lengths, rooms, streets)
  } else {
    expect pack(lengths, rooms) == :impossible
  }
}

test "too many long groups are refused without a search" {
  lengths = List.filled_by(41, at => 340 + at) + [1, 2]
  expect try_every_packing(lengths, List.filled_by(20, at => 990 + at), steps: 1) == :impossible
}

test "meters that no round length can use don't count as room" {
  lengths = List.filled_by(60, at => 5 * (4 + at % 12))
  expect lengths.sum() == 2850 and pack(lengths, List.filled(10, 289)) is :packed(_)
  expect pack(lengths, List.filled(9, 289) + [284]) == :impossible
}

test "a search that's cut short doesn't say that it's impossible" {
  expect try_every_packing([4, 4, 3, 3, 2, 2], [9, 9], steps: 3) == :undecided
}

test "trading fills thirty streets to the last meter, where the exhaustive search can't" {
  var rng = random.new(7)
  var lengths = List.filled_by(120, _ => rng.between(8, 90))
  rooms = lengths.chunks(4).map(chunk => chunk.sum())
  rng.shuffle(edit lengths)
  expect try_every_packing(lengths, rooms, full_effort.packing_steps) == :undecided
  expect pack(lengths, rooms) is :packed(streets) and model_fits(lengths, rooms, streets)
}

test "trading never returns an overfull street" (
  drawn: FewLengths,
  a: ShortLength,
  b: ShortLength,
) {
  lengths = drawn.map(length => Int(length))
  rooms = [2 * a, 3 * b]
  if room_by_trading.find_packing(lengths, rooms, 500) is some(streets) {
    expect model_fits(lengths, rooms, streets)
  }
}

test "streets are filled when the lengths are multiples of 5, or all but one are" {
  set_time_limit(120s)
  fives = [
    37, 24, 42, 38, 51, 32, 29, 30, 23, 27, 24, 52, 39, 38, 29, 11, 47, 20, 48, 49, 15, 34, 57, 20,
    43, 45, 60, 38, 44, 41, 30,
  ]

  fives_of_room = [15, 77, 71, 37, 82, 11, 64, 45, 24, 30, 42, 38, 107, 58, 94, 68, 71, 76, 49, 58]
  var lengths = fives.map(count => 5 * count), rooms = fives_of_room.map(count => 5 * count)
  if each(false, true) {
    lengths.push(7)
    rooms[0] += 7
  }

  expect pack(lengths, rooms) is :packed(streets) and model_fits(lengths, rooms, streets)
}

// Returns lengths that are multiples of `unit`, and streets that one or two of them fill exactly.
fn exact_fit(seed: u32, streets: Int, unit: Int) -> (List<Int>, List<Int>) {
  var rng = random.new(seed)
  loads = List.filled_by(streets, _ => List.filled_by(rng.between(1, 2), _ => rng.between(10, 60)))
  (loads.flat_map(load => load.map(count => unit * count)), loads.map(load => unit * load.sum()))
}

// With no steps for the exhaustive search, a test reaches trading on small cases.
fn only_trading(trades: Int) -> Effort { Effort { packing_steps: 0, trades } }

test "the unit that lengths are measured in makes no difference" (seed: u32) {
  (lengths, rooms) = exact_fit(seed, streets: 6, unit: 1)
  (scaled_lengths, scaled_rooms) = exact_fit(seed, streets: 6, unit: 2 + Int(seed) % 49)
  expect pack(scaled_lengths, scaled_rooms, effort: only_trading(20_000))
    == pack(lengths, rooms, effort: only_trading(20_000))
}

test "an exact fit is found however round the lengths are, even beside one that isn't" {
  unit = each(1, 2, 5, 10, 25)
  for seed in 0..20 {
    (round_lengths, round_rooms) = exact_fit(u32(seed), streets: 8, unit: unit)
    lengths = round_lengths + [7]
    rooms = [round_rooms[0] + 7] + round_rooms[1..]
    expect pack(lengths, rooms, effort: only_trading(1_000_000)) is :packed(streets)
      and model_fits(lengths, rooms, streets)
  }
}

test "trading fills two hundred streets, which setbacks would keep from settling" {
  var rng = random.new(3)
  lengths = List.filled_by(700, _ => 5 * rng.between(2, 30))
  rooms = lengths.chunks(7).map(chunk => chunk[..2].sum())
    + lengths.chunks(7).map(chunk => chunk[2..].sum())
  expect pack(lengths, rooms, effort: only_trading(5_000_000)) is :packed(streets)
    and model_fits(lengths, rooms, streets)
}

fn keeps_to(may_use: [List<Bool>], streets: [Size]) -> Bool {
  List.filled_by(streets.size, group => may_use[group][streets[group]]).all(is_kept => is_kept)
}

// There are few lengths and few kinds of limit, so that groups and streets often differ in just
// one.
test "up to ten groups in four streets are packed within their limits if they can be" (seed: u32) {
  var rng = random.new(seed)
  for _ in 0..20 {
    lengths = List.filled_by(rng.between(1, 10), _ => rng.between(2, 5))
    count = rng.between(1, 4)
    rooms = List.filled_by(count, _ => lengths.sum().ceil_div(count) + rng.below(3))
    rows = List.filled_by(rng.between(1, 4), _ => List.filled_by(count, _ => rng.chance(0.7)))
    may_use = lengths.map(_ => rows[rng.below(rows.size)])
    if model_can_pack(lengths, rooms, may_use) {
      expect pack(lengths, rooms, may_use) is :packed(streets)
        and model_fits(lengths, rooms, streets)
        and keeps_to(may_use, streets)
    } else {
      expect pack(lengths, rooms, may_use) == :impossible
    }
  }
}

// Returns groups and streets built around a hidden packing that leaves a tenth of each street free.
// Each group may use its hidden street, and a few others.
fn tenth_free(seed: u32, groups: Int) -> (List<Int>, List<Int>, List<List<Bool>>) {
  var rng = random.new(seed)
  (style, others, is_even) = (rng.below(4), rng.between(1, 4), rng.chance(0.5))
  lengths = List.filled_by(groups, at => match style {
    0 => rng.between(10, 130)
    1 => 15 * rng.between(2, 6)
    2 => 2.pow(rng.below(16))
    else => if at < 40 { rng.between(300, 900) } else { rng.between(1, 9) }
  })

  var loads = List.filled(20, 0), may_use = List.filled(groups, List.filled(20, false))
  for group, length in lengths {
    home = if is_even { group % 20 } else { rng.below(20) }
    loads[home] += length
    may_use[group][home] = true
    for _ in 0..others { may_use[group][rng.below(20)] = true }
  }

  (lengths, loads.map(load => (10 * load).ceil_div(9)), may_use)
}

// With chains, a hundred groups may be far fewer to this module.
test "a hundred groups are packed in twenty streets if a tenth of each can be free" (seed: u32) {
  for groups in [100, 40] {
    (lengths, rooms, may_use) = tenth_free(seed, groups)
    turns = hardest_first(lengths, rooms, may_use)
    sorted = turns.map(group => lengths[group])
    open = turns.map(group => open_to(lengths[group], rooms, may_use[group]))
    expect room_by_jostling.find_packing(sorted, rooms, open, full_effort.packing_steps)
        is :packed(streets)
      and model_fits(sorted, rooms, streets)
      and keeps_to(open, streets)
  }
}

const brief = Effort { packing_steps: 1_000_000 }

test "jostling takes over where the exhaustive search is lost, whatever the order of march" {
  (lengths, rooms, may_use) = tenth_free(5, 100)
  expect try_every_packing(lengths, rooms, brief.packing_steps, may_use) == :undecided
  expect pack(lengths, rooms, may_use, brief) is :packed(streets)
    and model_fits(lengths, rooms, streets)
    and keeps_to(may_use, streets)
    and pack(lengths.reversed(), rooms, may_use.reversed(), brief) is :packed(_)
}

test "groups that overfill the three streets that they share are refused, among many that fit" {
  // Twelve groups may use the first two streets, and twelve the second and third.
  lengths = List.filled_by(100, at => 20 + at)
  may_use = List.filled_by(100, at => {
    first = if at < 24 { at % 2 } else { 3 + at % 16 }
    List.filled_by(20, street => first <= street <= first + 1)
  })

  rooms = [250, 255, 250] + List.filled(17, 1000)
  expect lengths[..24].sum() == 756
  expect try_every_packing(lengths, rooms, brief.packing_steps, may_use) == :undecided
  expect pack(lengths, rooms, may_use, brief) == :impossible
  expect pack(lengths, [250, 256] + rooms[2..], may_use, brief) is :packed(_)
}

test "no choice of streets for a jam makes groups that fit look hopeless" (seed: u32) {
  (lengths, rooms, may_use) = tenth_free(seed, 30)
  var rng = random.new(seed)
  expect not is_hopeless(lengths, rooms, may_use, rooms.map(_ => rng.chance(0.8)), 20_000)
}
