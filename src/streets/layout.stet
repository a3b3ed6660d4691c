// Groups in their streets, scored by how near that puts bands to nervous horses. A search can
// change a few streets, and score just what that touches.
import ../ceremony { Distance, Group, Street }
import ../indexes { indexes_below }
import ../pairs { cost }
import ../parking { Spot }
import ../waiting
import ./assembly { Assembly }

// Each group's street, with the total cost of the warnings that those need.
pub data Proposal { assigned: List<Size>, total: i128 }

// The safer proposal is preferred. If they tie, the first group that one puts nearer the start line
// decides. Only if there's none does the order of the streets in the file decide.
pub fn Proposal.is_preferred_to(self, other: Proposal, streets: [Street]) -> Bool {
  (@total, @junctions(streets), @assigned[..])
    < (other.total, other.junctions(streets), other.assigned[..])
}

fn Proposal.junctions(self, streets: [Street]) -> List<Distance> {
  @assigned.map(street => streets[street].junction)
}

// Groups are known by their places in the column.
pub type Layout {
  wanted: Distance,
  pub readonly groups: [Group],
  pub readonly streets: [Street],
  bands: List<Size>,
  nervous: List<Size>,
  pub readonly spots: List<Spot>,  // A spot means nothing until its group is in a street.
  pub readonly queues: List<List<Size>>,  // each street's groups, from its junction back
  pub readonly rooms: List<Int>,  // the meters that are free in each street
  pub readonly work: Int = 0,  // Searches count steps and not time, so that their results repeat.
}

// The streets are empty at first.
pub fn Layout.new(assembly: Assembly) -> Layout {
  Assembly { wanted, groups, streets, .. } = assembly
  places = indexes_below(groups.size)
  Layout {
    wanted,
    groups,
    streets,
    bands: places.filter(place => groups[place].kind == :band),
    nervous: places.filter(place => groups[place].is_nervous),
    spots: List.filled(groups.size, Spot { street: 0, depth: 0 }),
    queues: List.filled(streets.size, List<Size>()),
    rooms: streets.map(street => Int(street.length)),
  }
}

pub fn Layout.assigned(self) -> List<Size> { @spots.map(spot => spot.street) }

// Whether the groups before `place` already wait further back than a proposal has them. As above,
// the first that isn't equally near decides.
pub fn Layout.is_further_back(self, place: Size, proposal: Proposal) -> Bool {
  for at, spot in @spots[..place] {
    (own, other) = (@streets[spot.street].junction, @streets[proposal.assigned[at]].junction)
    if own != other { return own > other }
  }

  false
}

// Parks the group that's next in marching order, and returns the cost that it adds.
pub fn Layout.push(edit self, place: Size, street: Size) -> i128 {
  @spots[place] = Spot { street, depth: @streets[street].length - @rooms[street] }
  @rooms[street] -= @groups[place].length
  @queues[street].push(place)
  @cost_of_waiting(street, @queues[street].size - 1)
}

// Takes away the group that was pushed last.
pub fn Layout.pop(edit self, place: Size) {
  street = @spots[place].street
  _ = @queues[street].pop()
  @rooms[street] += @groups[place].length
}

// Sends each of these groups from street `a` to street `b`, or from `b` to `a`. Doing so again
// undoes it.
pub fn Layout.exchange(edit self, a: Size, b: Size, movers: [Size]) {
  for mover in movers {
    (from, to) = if @spots[mover].street == a { (a, b) } else { (b, a) }
    _ = @queues[from].remove(@queues[from].partition_point(place => place < mover))
    @queues[to].insert(@queues[to].partition_point(place => place < mover), mover)
  }

  for street in [a, b] {
    var depth = 0
    for place in @queues[street] {
      @spots[place] = Spot { street, depth }
      depth += @groups[place].length
    }

    @rooms[street] = @streets[street].length - depth
    @work += @queues[street].size
  }
}

// Returns the cost of all the pairs that such an exchange could affect.
pub fn Layout.cost_around(edit self, a: Size, b: Size, movers: [Size]) -> i128 {
  var total: i128 = 0
  for street in [a, b] {
    for at in 0..@queues[street].size { total += @cost_of_waiting(street, at) }
  }

  // To a group that waits elsewhere, it only matters which street an earlier one comes from.
  for mover in movers {
    var work = 0
    for behind in reverse @rivals_of(mover) {
      if behind < mover { break }
      work += 1
      spot = @spots[behind]
      if spot.depth < @wanted and spot.street != a and spot.street != b {
        total += cost(@wanted, @distance(mover, behind))
      }
    }

    @work += work
  }

  total
}

// Returns the cost of the pairs whose later group is the one at this position in a street.
fn Layout.cost_of_waiting(edit self, street: Size, at: Size) -> i128 {
  behind = @queues[street][at]
  if @rivals_of(behind).is_empty() { return 0 }

  // Groups from other streets only come close to one that waits near its junction.
  var total: i128 = 0, work = 0
  if @spots[behind].depth < @wanted {
    for ahead in @rivals_of(behind) {
      if ahead > behind { break }
      work += 1
      total += cost(@wanted, @distance(ahead, behind))
    }
  } else {
    for ahead in reverse @queues[street][..at] {
      work += 1
      distance = @distance(ahead, behind)
      if distance >= @wanted { break }
      if pairs.is_frightening(@groups[ahead], @groups[behind]) { total += cost(@wanted, distance) }
    }
  }

  @work += work
  total
}

// Returns the groups that this one has to be kept from, in marching order.
fn Layout.rivals_of(self, place: Size) -> [Size] {
  if @groups[place].kind == :band { return @nervous }
  if @groups[place].is_nervous { @bands } else { [] }
}

fn Layout.distance(self, ahead: Size, behind: Size) -> Int {
  waiting.closest_approach(@streets, @spots[ahead], @groups[ahead].length, @spots[behind])
}
