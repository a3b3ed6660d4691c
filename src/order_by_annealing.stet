// Improves the spacing of a column that's too long to search in full, by simulated annealing. No
// move ever breaks the precedence.
import random
import ./annealing
import ./blocks { Blocks }
import ./strain { Candidate, Gauge, Strain }

// Rearranges a stretch of the column. A slide takes the block at one end to the other.
type Move = swap_ends | slide_back | slide_forward

pub fn improve(column: Blocks, edit gauge: Gauge, edit best: Candidate, steps_per_block: Int) {
  if column.count() < 2 { return }

  var rng = random.new(1), current = copy best, spent = 0
  budget = steps_per_block * column.count()
  hottest = F64(gauge.reach()).powi(2) / 4.0
  while spent < budget and not best.strain.is_zero() {
    (progress, luck) = (F64(spent) / F64(budget), rng.float())
    (front, back) = choose_stretch(edit rng, column.count())
    move = rng.choice(Move.all) else panic("there are moves")
    spent += back - front
    if not move.is_allowed(column, current.order[front..=back]) { continue }

    // The stretch keeps its length, so only the pairs in it or near it can change.
    (from, to) = gauge.surroundings(current.order, front, back)
    work_before = gauge.work
    strain_before = gauge.measure(current.order[from..to])
    move.apply(edit current.order[front..=back])
    change = gauge.measure(current.order[from..to]).minus(strain_before)
    spent += gauge.work - work_before

    is_kept = change <= Strain {}
      or (change.major == 0 and F64(change.minor) <= annealing.tolerance(hottest, progress, luck))
    if is_kept {
      current.strain = current.strain.plus(change)
      if current.strain < best.strain { best = copy current }
    } else {
      move.inverse().apply(edit current.order[front..=back])
    }
  }
}

// Returns two places, in order. Most stretches are short, but any may be chosen.
fn choose_stretch(edit rng: random.Rng, count: Size) -> (Int, Int) {
  var longest = 4
  while longest < count and rng.chance(0.5) { longest *= 2 }
  apart = 1 + rng.below(min(longest, count - 1))
  front = rng.below(count - apart)
  (front, front + apart)
}

fn Move.is_allowed(self, column: Blocks, stretch: [Size]) -> Bool {
  last = stretch.size - 1
  match self {
    :slide_back => not stretch[1..].any(passed => column.must_precede(stretch[0], passed))
    :slide_forward => not stretch[..last].any(passed => column.must_precede(passed, stretch[last]))
    :swap_ends =>
      Move.slide_back.is_allowed(column, stretch) and Move.slide_forward.is_allowed(column, stretch)
  }
}

fn Move.apply(self, edit stretch: [Size]) {
  match self {
    :swap_ends => stretch.swap(0, stretch.size - 1)
    :slide_back => for at in 1..stretch.size { stretch.swap(at - 1, at) }
    :slide_forward => for at in reverse 1..stretch.size { stretch.swap(at - 1, at) }
  }
}

table Move.inverse(self) -> Move {
  :swap_ends     => :swap_ends
  :slide_back    => :slide_forward
  :slide_forward => :slide_back
}
