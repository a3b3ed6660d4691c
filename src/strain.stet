// Scores an order of blocks by how badly it's spaced. Each pair that's too close adds the square of
// the meters that it lacks, so two small shortfalls are better than one large one.
import ./blocks { Blocks }
import ./ceremony { Ceremony, Spacing }

pub type Strain = i128

// An order of blocks that keeps the precedence, with its score.
pub data Candidate { order: List<Size>, strain: Strain }

// A frightened horse is a danger, where two tunes at once are only a nuisance.
const horse_weight = 4

// Where a band or a group of nervous horses is. No other group affects the score but by its length.
data Mark { head: Int, tail: Int, is_band: Bool }

// `span` includes the gap behind the block, and the marks are measured from its head.
data Shape { span: Int, marks: List<Mark> }

// A column that's scored as blocks join its tail.
pub type Gauge {
  spacing: Spacing,
  shapes: List<Shape>,
  marks: List<Mark> = [],
  length: Int = 0,
  pub readonly work: Int = 0,  // Searches count steps and not time, so that their results repeat.
}

pub fn Gauge.new(ceremony: Ceremony, blocks: Blocks) -> Gauge {
  shapes = blocks.members.map(members => shape_of(ceremony, members))
  Gauge { spacing: ceremony.spacing, shapes }
}

fn shape_of(ceremony: Ceremony, members: [Size]) -> Shape {
  var span = 0, marks = List<Mark>()
  for member in members {
    group = ceremony.groups[member]
    if group.kind == :band or group.is_nervous {
      marks.push(Mark { head: span, tail: span + group.length, is_band: group.kind == :band })
    }

    span += group.length + ceremony.spacing.gap
  }

  Shape { span, marks }
}

// Groups that are at least this far apart add no strain.
pub fn Gauge.reach(self) -> Int { max(@spacing.between_bands, @spacing.band_to_nervous_horses) }

// Adds a block at the tail, and returns the strain that it adds.
pub fn Gauge.push(edit self, block: Size) -> Strain {
  var added: Strain = 0
  for own in @shapes[block].marks {
    mark = Mark { ..own, head: @length + own.head, tail: @length + own.tail }
    for ahead in reverse @marks {
      @work += 1
      if mark.head - ahead.tail >= @reach() { break }
      added += strain_between(@spacing, ahead, mark)
    }

    @marks.push(mark)
  }

  @length += @shapes[block].span
  @work += 1
  added
}

// Takes away the block that was pushed last.
pub fn Gauge.pop(edit self, block: Size) {
  @marks.truncate(@marks.size - @shapes[block].marks.size)
  @length -= @shapes[block].span
}

// Returns the strain of these blocks by themselves. The gauge is empty before and after.
pub fn Gauge.measure(edit self, order: [Size]) -> Strain {
  require @length == 0

  var total: Strain = 0
  for block in order { total += @push(block) }
  @marks.clear()
  @length = 0
  total
}

// Returns the range of places that holds `front..=back` and every block within reach of it.
pub fn Gauge.surroundings(self, order: [Size], front: Size, back: Size) -> (Int, Int) {
  var from: Int = front, to = back + 1, meters_ahead = 0, meters_behind = 0
  while from > 0 and meters_ahead < @reach() {
    from -= 1
    meters_ahead += @shapes[order[from]].span
  }

  while to < order.size and meters_behind < @reach() {
    meters_behind += @shapes[order[to]].span
    to += 1
  }

  (from, to)
}

fn strain_between(spacing: Spacing, ahead: Mark, behind: Mark) -> Int {
  distance = behind.head - ahead.tail
  if ahead.is_band and behind.is_band {
    max(spacing.between_bands - distance, 0).pow(2)
  } else if ahead.is_band or behind.is_band {
    horse_weight * max(spacing.band_to_nervous_horses - distance, 0).pow(2)
  } else {
    0
  }
}
