// Looks for a packing that keeps the limits, by pushing groups out of overfull streets. A street
// that stays overfull pushes ever harder, so it can set off a long run of moves through streets
// that are full already. This can't show that there is no packing.
import random
import ../indexes { indexes_below }
import ./loads { Load, assigned_by, overflow }

// How often a group is moved at random when no move gives relief. Without that, a few long groups
// can stay wedged in the wrong streets for good.
const stirring = 0.3

pub type Jostled =
  | packed(List<Size>)  // each group's street
  | jammed(List<Bool>)  // whether each street was among those that never found relief

type Crowd {
  lengths: [Int],
  may_use: [List<Bool>],
  loads: List<Load>,
  pressures: List<F64>,  // what each street makes of a meter too many
  steps_left: Int,
}

// A group goes to another street, perhaps in exchange for one there. Each is known by its position
// in its street's load.
data Move { mover: Size, to: Size, partner: Size? }

// Each group must have a street that it may use.
pub fn find_packing(lengths: [Int], rooms: [Int], may_use: [List<Bool>], steps: Int) -> Jostled {
  streets = indexes_below(rooms.size)
  var crowd = Crowd {
    lengths,
    may_use,
    loads: rooms.map(room => Load { room }),
    pressures: List.filled(rooms.size, 1.0),
    steps_left: steps,
  }

  for group in 0..lengths.size {
    roomiest = crowd.streets_for(group).max_by(street => crowd.loads[street].room)
      else panic("a group has a street")
    crowd.add(roomiest, group)
  }

  var rng = random.new(1)
  while rng.choice(streets.filter(street => crowd.loads[street].room < 0)) is some(from) {
    if crowd.steps_left <= 0 { return :jammed(crowd.jam()) }
    if crowd.best_move(from) is some(move) {
      crowd.apply(from, move)
    } else if rng.chance(stirring) {
      crowd.stir(edit rng)
    } else {
      crowd.press(from, 1.0 + rng.float())
    }
  }

  :packed(assigned_by(crowd.loads))
}

// Returns the move out of this street that gives the most relief, if any gives some.
fn Crowd.best_move(edit self, from: Size) -> Move? {
  var best: Move? = none, most = 0.0, steps = @loads.size
  for mover, group in @loads[from].groups {
    steps += @loads.size
    for to, load in @loads {
      if to == from or not @may_use[group][to] { continue }
      steps += load.groups.size
      alone = @relief(from, to, @lengths[group])
      if alone > most {
        best = Move { mover, to, partner: none }
        most = alone
      }

      for partner, other in load.groups {
        relief = @relief(from, to, @lengths[group] - @lengths[other])
        if relief > most and @may_use[other][from] {
          best = Move { mover, to, partner }
          most = relief
        }
      }
    }
  }

  @steps_left -= steps
  best
}

// Returns how much easier two streets would be if these meters went from one to the other.
fn Crowd.relief(self, from: Size, to: Size, meters: Int) -> F64 {
  @pressures[from] * F64(overflow(@loads[from].room) - overflow(@loads[from].room + meters))
    + @pressures[to] * F64(overflow(@loads[to].room) - overflow(@loads[to].room - meters))
}

fn Crowd.apply(edit self, from: Size, move: Move) {
  if move.partner is some(partner) { @add(from, @remove(move.to, partner)) }
  @add(move.to, @remove(from, move.mover))
}

fn Crowd.stir(edit self, edit rng: random.Rng) {
  from = rng.below(@loads.size)
  if @loads[from].groups.is_empty() { return }
  group = @remove(from, rng.below(@loads[from].groups.size))
  @add(rng.choice(@streets_for(group)) else panic("a group has a street"), group)
}

// The pressure in streets that can't hold their groups leaves that in the others far behind.
fn Crowd.jam(self) -> List<Bool> {
  highest = @pressures.max_by(pressure => pressure) else panic("there are streets")
  @pressures.map(pressure => pressure >= highest.sqrt())
}

fn Crowd.streets_for(self, group: Size) -> List<Size> {
  indexes_below(@loads.size).filter(street => @may_use[group][street])
}

fn Crowd.add(edit self, street: Size, group: Size) {
  @loads[street].groups.push(group)
  @loads[street].room -= @lengths[group]
}

fn Crowd.remove(edit self, street: Size, position: Size) -> Size {
  group = @loads[street].groups.swap_remove(position)
  @loads[street].room += @lengths[group]
  group
}

// Only the ratios matter, so all pressures are scaled back long before one could become infinite.
fn Crowd.press(edit self, street: Size, factor: F64) {
  @pressures[street] *= factor
  if @pressures[street] > 1e30 {
    for edit pressure in @pressures { pressure = max(pressure / 1e15, 1.0) }
  }
}
