// Chooses the best-spaced order among those that keep the precedence.
import ./annealing
import ./blocks { Blocks }
import ./ceremony { Ceremony }
import ./strain { Candidate, Gauge, Strain }

// About a tenth of a second's work.
const exhaustive_steps = 30_000_000

pub data Choice {
  order: List<Size>,  // indexes into the ceremony's groups
  is_best: Bool,      // false if there were too many orders to rule out a better one
}

pub fn choose(ceremony: Ceremony) -> Choice {
  column = blocks.build(ceremony)
  var gauge = Gauge.new(ceremony, column)
  listed = List.filled_by(column.count(), block => Size(block))
  var best = Candidate { order: listed, strain: gauge.measure(listed) }
  var is_best = try_every_order(column, edit gauge, edit best)
  if not is_best {
    annealing.improve(column, edit gauge, edit best)

    // A better order to beat prunes more of the search, so it may finish this time.
    is_best = try_every_order(column, edit gauge, edit best)
  }

  Choice { order: column.groups_of(best.order), is_best }
}

// The first blocks of an order, in a branch-and-bound search.
type Prefix {
  order: List<Size> = [],
  waiting_for: List<Int>,  // for each block, its predecessors that aren't placed, or -1 once it is
  steps_left: Int,
}

// Improves on `best` if it can, and returns false if the steps ran out first.
fn try_every_order(column: Blocks, edit gauge: Gauge, edit best: Candidate) -> Bool {
  var prefix = Prefix { waiting_for: column.predecessor_counts(), steps_left: exhaustive_steps }
  prefix.extend(column, edit gauge, 0, edit best) or best.strain == 0
}

fn Prefix.extend(
  edit self,
  column: Blocks,
  edit gauge: Gauge,
  strain: Strain,
  edit best: Candidate,
) -> Bool {
  if @order.size == column.count() {
    best = Candidate { order: @order, strain }
    return true
  }

  for block in 0..column.count() {
    if @waiting_for[block] != 0 { continue }
    if @steps_left <= 0 { return false }

    work_before = gauge.work
    extended = strain + gauge.push(block)
    @steps_left -= gauge.work - work_before

    // More blocks can only add strain, so a prefix that's already no better is dropped.
    var is_finished = true
    if extended < best.strain {
      @place(column, block)
      is_finished = @extend(column, edit gauge, extended, edit best)
      @unplace(column, block)
    }

    gauge.pop(block)
    if not is_finished { return false }
  }

  true
}

fn Prefix.place(edit self, column: Blocks, block: Size) {
  @order.push(block)
  @add_to_waits(column, block, -1)
}

fn Prefix.unplace(edit self, column: Blocks, block: Size) {
  _ = @order.pop()
  @add_to_waits(column, block, 1)
}

fn Prefix.add_to_waits(edit self, column: Blocks, block: Size, change: Int) {
  @waiting_for[block] += change
  for behind in 0..column.count() {
    if column.must_precede(block, behind) { @waiting_for[behind] += change }
  }

  @steps_left -= column.count()
}
