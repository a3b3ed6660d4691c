// Shares the groups out among the streets when room is short. This is bin packing, so it only deals
// in lengths: `lengths` are the groups', and `rooms` the streets'.
import ./trading

// Each is a second or two's work, and trading makes up to four attempts.
const exhaustive_steps = 200_000_000
const max_trades = 50_000_000

pub type Outcome =
  | packed(List<Size>)  // each group's street
  | impossible
  | undecided  // The search ran out of steps.

pub fn pack(
  lengths: [Int],
  rooms: [Int],
  steps: Int = exhaustive_steps,
  trades: Int = max_trades,
) -> Outcome {
  // Lengths are often round numbers, so the searches count in the largest unit that divides them
  // all. If that's 5 m, a street of 99 m holds 19.
  var unit = 0
  for length in lengths { unit = unit.gcd(length) }
  if unit == 0 { return :packed([]) }
  needed = lengths.map(length => length / unit)
  usable = rooms.map(room => room / unit)

  outcome = try_every_packing(needed, usable, steps)
  if outcome != :undecided { return outcome }
  :packed(trading.find_packing(needed, usable, trades) else return :undecided)
}

fn try_every_packing(lengths: [Int], rooms: [Int], steps: Int) -> Outcome {
  longest_first =
    List.filled_by(lengths.size, group => Size(group)).sorted_by(group => -lengths[group])
  sorted = longest_first.map(group => lengths[group])

  // If the longest few can't fit by themselves, there's no need to search.
  var total = 0
  for at, length in sorted {
    total += length
    if not might_fit(rooms, at + 1, total, length) { return :impossible }
  }

  var search = Search { lengths: sorted, rooms: copy rooms, meters_left: total, steps_left: steps }
  if not search.place_rest() {
    return if search.steps_left > 0 { :impossible } else { :undecided }
  }

  var streets = List.filled(lengths.size, Size(0))
  for at, group in longest_first { streets[group] = search.streets[at] }
  :packed(streets)
}

// Returns false only if `count` groups of this total length, none below `shortest`, can't fit.
fn might_fit(rooms: [Int], count: Int, total: Int, shortest: Int) -> Bool {
  rooms.sum(room => room / shortest) >= count
    and rooms.sum(room => if room >= shortest { room } else { 0 }) >= total
}

type Search {
  lengths: List<Int>,        // longest first
  rooms: List<Int>,          // what's still free in each street
  streets: List<Size> = [],  // for the groups that are placed so far
  meters_left: Int,
  steps_left: Int,
}

fn Search.place_rest(edit self) -> Bool {
  next = @streets.size
  if next == @lengths.size { return true }

  @steps_left -= @rooms.size
  shortest = @lengths[@lengths.size - 1]
  if not might_fit(@rooms, @lengths.size - next, @meters_left, shortest) { return false }

  // Groups of the same length can change places, and so can streets with the same room. Only one
  // of each such arrangement is tried.
  length = @lengths[next]
  from = if next > 0 and @lengths[next - 1] == length { @streets[next - 1] } else { 0 }
  for street in from..@rooms.size {
    if @steps_left <= 0 { return false }
    if @rooms[street] < length { continue }
    @steps_left -= street - from
    if @rooms[from..street].has(@rooms[street]) { continue }

    @streets.push(street)
    @rooms[street] -= length
    @meters_left -= length
    if @place_rest() { return true }
    @meters_left += length
    @rooms[street] += length
    _ = @streets.pop()
  }

  false
}
