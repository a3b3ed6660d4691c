// Chooses the best-spaced order among those that keep the precedence.
import ./blocks { Blocks }
import ./ceremony { Ceremony, Spacing }
import ./effort { Effort, full_effort }
import ./indexes { indexes_below }
import ./order_by_annealing
import ./strain { Candidate, Gauge, Strain }

pub data Choice {
  order: List<Size>,       // indexes into the ceremony's groups
  is_best: Bool,           // false if there were too many orders to rule out a better one
  compromise: List<Size>,  // the order that weighs horses and bands together
}

// Returns the groups' places in the chosen order, listed as another order has the groups.
pub fn Choice.places_of(self, other: [Size]) -> List<Size> {
  var places = List.filled(@order.size, Size(0))
  for place, group in @order { places[group] = place }
  other.map(group => places[group])
}

pub fn choose(ceremony: Ceremony, effort: Effort = full_effort) -> Choice {
  column = blocks.build(ceremony)
  (compromise, is_best_compromise) = find_compromise(ceremony, column, effort)
  var gauge = Gauge.new(ceremony, column, :horses_first)
  var best = gauge.candidate(compromise), is_best = is_best_compromise

  // If the best compromise leaves the horses alone, it's the best order too. If not, an exhaustive
  // search is only worth trying at once where the last one finished.
  if best.strain.major > 0 {
    is_best = is_best and try_every_order(column, edit gauge, edit best, effort.ordering_steps)
    if not is_best {
      calmer = improve_for_horses(ceremony, column, best.order, effort.horse_steps_per_block)
      best = gauge.candidate(calmer)
      order_by_annealing.improve(column, edit gauge, edit best, effort.band_steps_per_block)
      is_best = try_every_order(column, edit gauge, edit best, effort.ordering_steps)
    }
  }

  Choice { order: column.groups_of(best.order), is_best, compromise: column.groups_of(compromise) }
}

// Returns an order that's better for the horses, or else the same one. Bands may end up side by
// side, so that their own spacing can't hold the search back.
fn improve_for_horses(
  ceremony: Ceremony,
  column: Blocks,
  order: [Size],
  steps_per_block: Int,
) -> List<Size> {
  horses_only = Ceremony { ..ceremony, spacing: Spacing { ..ceremony.spacing, between_bands: 0 } }
  var gauge = Gauge.new(horses_only, column, :compromise)
  var best = gauge.candidate(order)
  order_by_annealing.improve(column, edit gauge, edit best, steps_per_block)
  best.order
}

// Weighs horses and bands together, which is the surest way to an order that spaces them all. Also
// returns whether a better compromise was ruled out. The choice of streets falls back on this
// order, so a change to it can cost a ceremony with very tight streets its plan.
fn find_compromise(ceremony: Ceremony, column: Blocks, effort: Effort) -> (List<Size>, Bool) {
  var gauge = Gauge.new(ceremony, column, :compromise)
  var best = gauge.candidate(indexes_below(column.count()))
  var is_best = try_every_order(column, edit gauge, edit best, effort.ordering_steps)
  if not is_best {
    order_by_annealing.improve(column, edit gauge, edit best, effort.compromise_steps_per_block)

    // A better order to beat prunes more of the search, so it may finish this time.
    is_best = try_every_order(column, edit gauge, edit best, effort.ordering_steps)
  }

  (best.order, is_best)
}

// The first blocks of an order, in a branch-and-bound search.
type Prefix {
  order: List<Size> = [],
  waiting_for: List<Int>,  // for each block, its predecessors that aren't placed, or -1 once it is
  steps_left: Int,
}

// Improves on `best` if it can, and returns false if the steps ran out first.
fn try_every_order(column: Blocks, edit gauge: Gauge, edit best: Candidate, steps: Int) -> Bool {
  var prefix = Prefix { waiting_for: column.predecessor_counts(), steps_left: steps }
  prefix.extend(column, edit gauge, Strain {}, edit best) or best.strain.is_zero()
}

fn Prefix.extend(
  edit self,
  column: Blocks,
  edit gauge: Gauge,
  strain: Strain,
  edit best: Candidate,
) -> Bool {
  if @order.size == column.count() {
    best = Candidate { order: @order, strain }
    return true
  }

  for block in 0..column.count() {
    if @waiting_for[block] != 0 { continue }
    if @steps_left <= 0 { return false }

    work_before = gauge.work
    extended = strain.plus(gauge.push(block))
    @steps_left -= gauge.work - work_before

    // More blocks can only add strain, so a prefix that's already no better is dropped.
    var is_finished = true
    if extended < best.strain {
      @place(column, block)
      is_finished = @extend(column, edit gauge, extended, edit best)
      @unplace(column, block)
    }

    gauge.pop(block)
    if not is_finished { return false }
  }

  true
}

fn Prefix.place(edit self, column: Blocks, block: Size) {
  @order.push(block)
  @add_to_waits(column, block, -1)
}

fn Prefix.unplace(edit self, column: Blocks, block: Size) {
  _ = @order.pop()
  @add_to_waits(column, block, 1)
}

fn Prefix.add_to_waits(edit self, column: Blocks, block: Size, change: Int) {
  @waiting_for[block] += change
  for behind in 0..column.count() {
    if column.must_precede(block, behind) { @waiting_for[behind] += change }
  }

  @steps_left -= column.count()
}
