// Looks for a packing by trading groups between streets until none is overfull. It often finds one
// that the exhaustive search would take years to reach, but it can't show that there is none.
import random
import ../indexes { indexes_below }
import ./loads { Load, assigned_by, overflow }

// Returns each group's street, or none if it finds no packing. Each attempt has this many trades.
pub fn find_packing(lengths: [Int], rooms: [Int], trades: Int) -> List<Size>? {
  require rooms.size >= 2

  // Small setbacks suit most cases, and hundreds of streets may only settle with none. But where
  // the groups are few or their lengths mostly round, there may be no small one to take.
  for setback in [1, 0, 5, 25] {
    if attempt(lengths, rooms, trades, setback) is some(streets) { return streets }
  }

  none
}

// `setback` is the most that one trade may add to the overflow.
fn attempt(lengths: [Int], rooms: [Int], trades: Int, setback: Int) -> List<Size>? {
  var loads = rooms.map(room => Load { room }), rng = random.new(1)
  for group in indexes_below(lengths.size).sorted_by(at => -lengths[at]) {
    roomiest = loads.find_max_by(load => load.room) else panic("there are streets")
    loads[roomiest].groups.push(group)
    loads[roomiest].room -= lengths[group]
  }

  var excess = loads.sum(load => overflow(load.room))
  for _ in 0..trades {
    if excess == 0 { break }
    first = rng.below(loads.size)
    second = (first + 1 + rng.below(loads.size - 1)) % loads.size
    loads.edit_two(first, second, (a, b) => {
      excess += trade(edit rng, lengths, setback, edit a, edit b)
    })
  }

  if excess > 0 { none } else { assigned_by(loads) }
}

// Offers a few groups from each street to the other, and returns the change in their overflow.
fn trade(edit rng: random.Rng, lengths: [Int], setback: Int, edit a: Load, edit b: Load) -> Int {
  kept_by_a = offer(edit rng, edit a.groups)
  kept_by_b = offer(edit rng, edit b.groups)
  shift = a.groups[kept_by_a..].sum(group => lengths[group])
    - b.groups[kept_by_b..].sum(group => lengths[group])
  change = overflow(a.room + shift) + overflow(b.room - shift) - overflow(a.room) - overflow(b.room)

  // Trades that change nothing keep the search moving, and a rare bad one gets it out of a rut.
  if change > 0 and not (change <= setback and rng.chance(0.001)) { return 0 }

  from_a = a.groups.split_off(kept_by_a)
  a.groups.append(b.groups.split_off(kept_by_b))
  b.groups.append(from_a)
  a.room += shift
  b.room -= shift
  change
}

// Moves up to three groups, chosen at random, to the end of the list. Returns how many are not.
fn offer(edit rng: random.Rng, edit groups: [Size]) -> Int {
  kept = groups.size - rng.below(min(groups.size, 3) + 1)
  for at in reverse kept..groups.size { groups.swap(at, rng.below(at + 1)) }
  kept
}
