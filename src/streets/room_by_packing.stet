// Shares the groups out among the streets when room is short. This is bin packing, so it only deals
// in lengths: `lengths` are the groups', and `rooms` the streets'. If there are limits, `may_use`
// says for each group which streets they allow, and a chain of tied groups counts as one.
import ../effort { Effort, full_effort }
import ../indexes { indexes_below }
import ./room_by_jostling
import ./room_by_trading

pub type Packing =
  | packed(List<Size>)  // each group's street
  | impossible
  | undecided  // The search ran out of steps.

pub fn pack(
  lengths: [Int],
  rooms: [Int],
  may_use: [List<Bool>]? = none,
  effort: Effort = full_effort,
) -> Packing {
  // Lengths are often round numbers, so the searches count in the largest unit that divides them
  // all. If that's 5 m, a street of 99 m holds 19.
  var unit = 0
  for length in lengths { unit = unit.gcd(length) }
  if unit == 0 { return :packed([]) }
  needed = lengths.map(length => length / unit)
  usable = rooms.map(room => room / unit)
  if may_use is some(allowed) { return pack_within(needed, usable, allowed, effort) }

  outcome = try_every_packing(needed, usable, effort.packing_steps)
  if outcome != :undecided { return outcome }
  :packed(room_by_trading.find_packing(needed, usable, effort.trades) else return :undecided)
}

fn pack_within(lengths: [Int], rooms: [Int], allowed: [List<Bool>], effort: Effort) -> Packing {
  outcome = try_every_packing(lengths, rooms, effort.first_packing_steps(), allowed)
  if outcome != :undecided { return outcome }

  turns = hardest_first(lengths, rooms, allowed)
  sorted = turns.map(group => lengths[group])
  may_use = turns.map(group => open_to(lengths[group], rooms, allowed[group]))
  match room_by_jostling.find_packing(sorted, rooms, may_use, effort.packing_steps) {
    :packed(streets) => :packed(by_group(turns, streets))
    :jammed(jam) if is_hopeless(sorted, rooms, may_use, jam, effort.jam_steps()) => :impossible
    :jammed(_) => try_every_packing(lengths, rooms, effort.packing_steps, allowed)
  }
}

// Returns true only if the streets of a jam can't even hold the groups that have no other. Those
// are often few enough to search in full.
fn is_hopeless(
  lengths: [Int],
  rooms: [Int],
  may_use: [List<Bool>],
  jam: [Bool],
  steps: Int,
) -> Bool {
  streets = indexes_below(rooms.size)
  trapped = indexes_below(lengths.size)
    .filter(group => streets.all(street => jam[street] or not may_use[group][street]))
  outcome = try_every_packing(
    trapped.map(group => lengths[group]),
    streets.map(street => if jam[street] { rooms[street] } else { 0 }),
    steps,
    trapped.map(group => may_use[group]),
  )
  outcome == :impossible
}

// Returns whether each street could take a group, if it were empty.
fn open_to(length: Int, rooms: [Int], may_use: [Bool]) -> List<Bool> {
  List.filled_by(rooms.size, street => may_use[street] and length <= rooms[street])
}

// Returns each group's street, given the street that was found at each turn.
fn by_group(turns: [Size], found: [Size]) -> List<Size> {
  var streets = List.filled(turns.size, Size(0))
  for at, group in turns { streets[group] = found[at] }
  streets
}

// Lists the groups by how few streets could take them, and then from the longest down. Groups that
// tie are alike in every way, so no search that takes them like this depends on the order of march.
fn hardest_first(lengths: [Int], rooms: [Int], may_use: [List<Bool>]) -> List<Size> {
  choices = List.filled_by(
    lengths.size,
    group => open_to(lengths[group], rooms, may_use[group]).count(is_open => is_open),
  )

  indexes_below(lengths.size)
    .sorted_by(group => (choices[group], -lengths[group], may_use[group][..]))
}

fn try_every_packing(
  lengths: [Int],
  rooms: [Int],
  steps: Int,
  may_use: [List<Bool>]? = none,
) -> Packing {
  // If the longest few can't fit by themselves, there's no need to search.
  var total = 0
  for at, length in lengths.sorted_by(length => -length) {
    total += length
    if not might_fit(rooms, at + 1, total, length) { return :impossible }
  }

  allowed = copy may_use else List.filled(lengths.size, List.filled(rooms.size, true))
  turns = hardest_first(lengths, rooms, allowed)
  users = List.filled_by(rooms.size, street => allowed.map(row => row[street]))
  var search = Search {
    lengths: turns.map(group => lengths[group]),
    may_use: turns.map(group => allowed[group]),
    repeats: List.filled_by(turns.size, at => {
      at > 0
        and lengths[turns[at]] == lengths[turns[at - 1]]
        and allowed[turns[at]] == allowed[turns[at - 1]]
    }),
    sorts: users.map(column => users.find(column) else panic("it's in the list")),
    shortest: lengths.min() else 1,
    rooms: copy rooms,
    meters_left: total,
    steps_left: steps,
  }

  if not search.place_rest() {
    return if search.steps_left > 0 { :impossible } else { :undecided }
  }

  :packed(by_group(turns, search.streets))
}

// Returns false only if `count` groups of this total length, none below `shortest`, can't fit.
fn might_fit(rooms: [Int], count: Int, total: Int, shortest: Int) -> Bool {
  rooms.sum(room => room / shortest) >= count
    and rooms.sum(room => if room >= shortest { room } else { 0 }) >= total
}

type Search {
  lengths: List<Int>,  // hardest first
  may_use: List<List<Bool>>,
  repeats: List<Bool>,  // whether each group has the length and the limits of the one before
  sorts: List<Size>,    // for each street, the first that allows just the same groups
  shortest: Int,
  rooms: List<Int>,          // what's still free in each street
  streets: List<Size> = [],  // for the groups that are placed so far
  meters_left: Int,
  steps_left: Int,
}

fn Search.place_rest(edit self) -> Bool {
  next = @streets.size
  if next == @lengths.size { return true }

  @steps_left -= @rooms.size
  if not might_fit(@rooms, @lengths.size - next, @meters_left, @shortest) { return false }

  // Groups of the same length can change places, and so can streets with the same room, if their
  // limits are the same too. Only one of each such arrangement is tried.
  length = @lengths[next]
  from = if @repeats[next] { @streets[next - 1] } else { 0 }
  for street in from..@rooms.size {
    if @steps_left <= 0 { return false }
    if @rooms[street] < length or not @may_use[next][street] { continue }
    @steps_left -= street - from
    if @has_twin(from, street) { continue }

    @streets.push(street)
    @rooms[street] -= length
    @meters_left -= length
    if @place_rest() { return true }
    @meters_left += length
    @rooms[street] += length
    _ = @streets.pop()
  }

  false
}

// Whether an earlier street, counting from `from`, is now just like this one.
fn Search.has_twin(self, from: Size, street: Size) -> Bool {
  for other in from..street {
    if @rooms[other] == @rooms[street] and @sorts[other] == @sorts[street] { return true }
  }

  false
}
