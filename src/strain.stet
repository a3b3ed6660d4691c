// Scores an order of blocks by how badly it's spaced, which is what its close pairs cost.
import ./blocks { Blocks }
import ./ceremony { Ceremony, Distance, Spacing }
import ./pairs { cost }

// The lesser strain is the one with the lesser `major`. `minor` only decides between ties.
pub data Strain { major: i128 = 0, minor: i128 = 0 }

pub Strain is Ordered

pub fn Strain.plus(self, other: Strain) -> Strain {
  Strain { major: @major + other.major, minor: @minor + other.minor }
}

pub fn Strain.minus(self, other: Strain) -> Strain {
  Strain { major: @major - other.major, minor: @minor - other.minor }
}

pub fn Strain.is_zero(self) -> Bool { @major == 0 and @minor == 0 }

// A frightened horse is a danger, where two tunes at once are only a nuisance. So orders are judged
// by `horses_first`. A compromise between the two is only ever where the search for one begins.
pub type Goal = horses_first | compromise

// Costs are squares, so in a compromise each meter that horses lack counts as two that bands lack.
const horse_weight = 4

// For the pairs of a band and nervous horses, and for the pairs of bands.
data Totals { horses: i128 = 0, bands: i128 = 0 }

fn Goal.weigh(self, totals: Totals) -> Strain {
  match self {
    :horses_first => Strain { major: totals.horses, minor: totals.bands }
    :compromise => Strain { minor: horse_weight * totals.horses + totals.bands }
  }
}

// An order of blocks that keeps the precedence, with its score.
pub data Candidate { order: List<Size>, strain: Strain }

// Where a band or a group of nervous horses is. No other group affects the score but by its length.
data Mark { head: Int, tail: Int, is_band: Bool }

// `span` includes the gap behind the block, and the marks are measured from its head.
data Shape { span: Int, marks: List<Mark> }

// A column that's scored as blocks join its tail.
pub type Gauge {
  goal: Goal,
  spacing: Spacing,
  shapes: List<Shape>,
  marks: List<Mark> = [],
  length: Int = 0,
  pub readonly work: Int = 0,  // Searches count steps and not time, so that their results repeat.
}

pub fn Gauge.new(ceremony: Ceremony, blocks: Blocks, goal: Goal) -> Gauge {
  shapes = blocks.members.map(members => shape_of(ceremony, members))
  Gauge { goal, spacing: ceremony.spacing, shapes }
}

fn shape_of(ceremony: Ceremony, members: [Size]) -> Shape {
  var span = 0, marks = List<Mark>()
  for member in members {
    group = ceremony.groups[member]
    if group.kind == :band or group.is_nervous {
      marks.push(Mark { head: span, tail: span + group.length, is_band: group.kind == :band })
    }

    span += group.length + ceremony.spacing.gap
  }

  Shape { span, marks }
}

// Groups that are at least this far apart add no strain.
pub fn Gauge.reach(self) -> Int { max(@spacing.between_bands, @spacing.band_to_nervous_horses) }

// Adds a block at the tail, and returns the strain that it adds.
pub fn Gauge.push(edit self, block: Size) -> Strain {
  var totals = Totals {}
  @add(block, edit totals)
  @goal.weigh(totals)
}

inline fn Gauge.add(edit self, block: Size, edit totals: Totals) {
  reach = @reach()
  for own in @shapes[block].marks {
    mark = Mark { ..own, head: @length + own.head, tail: @length + own.tail }
    var horses = 0, bands = 0
    for ahead in reverse @marks {
      @work += 1
      distance = mark.head - ahead.tail
      if distance >= reach { break }

      // Branches on the kinds would be slower, since they can't be predicted.
      bands += Int(ahead.is_band and mark.is_band) * cost(@spacing.between_bands, distance)
      horses += Int(ahead.is_band != mark.is_band) * cost(@spacing.band_to_nervous_horses, distance)
    }

    totals.horses += horses
    totals.bands += bands
    @marks.push(mark)
  }

  @length += @shapes[block].span
  @work += 1
}

// Takes away the block that was pushed last.
pub fn Gauge.pop(edit self, block: Size) {
  @marks.truncate(@marks.size - @shapes[block].marks.size)
  @length -= @shapes[block].span
}

// Returns the strain of these blocks by themselves. The gauge is empty before and after.
pub fn Gauge.measure(edit self, order: [Size]) -> Strain {
  require @length == 0

  var totals = Totals {}
  for block in order { @add(block, edit totals) }
  @marks.clear()
  @length = 0
  @goal.weigh(totals)
}

pub fn Gauge.candidate(edit self, order: [Size]) -> Candidate {
  Candidate { order: copy order, strain: @measure(order) }
}

// Returns the range of places that holds `front..=back` and every block within reach of it.
pub fn Gauge.surroundings(self, order: [Size], front: Size, back: Size) -> (Int, Int) {
  var from: Int = front, to = back + 1, meters_ahead = 0, meters_behind = 0
  while from > 0 and meters_ahead < @reach() {
    from -= 1
    meters_ahead += @shapes[order[from]].span
  }

  while to < order.size and meters_behind < @reach() {
    meters_behind += @shapes[order[to]].span
    to += 1
  }

  (from, to)
}
