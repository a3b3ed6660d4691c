// Finds the very best streets for a ceremony of middling size, in a number of steps that's known
// beforehand. A party is touchy if it has a band or nervous horses, and otherwise it's quiet. Once
// the touchy ones have their streets, a street's cost only depends on which quiet ones are in it.
// So for each choice of streets for the touchy, the quiet are dealt out a street at a time, keeping
// just the best way to have parked each set of them.
import ../ceremony { Group }
import ../pairs { cost }
import ../parking { Spot }
import ../waiting
import ./assembly { Assembly }
import ./layout { Proposal }

// Scores add up, and the lesser is that of the preferred proposal. The last two fields have a digit
// for each quiet party, with as many values as there are streets, and the first to march leads.
data Score {
  total: i128 = 0,
  nearness: Int = 0,  // A digit counts the streets that are nearer than the party's.
  homes: Int = 0,     // A digit is the party's street.
}

Score is Ordered

fn Score.plus(self, other: Score) -> Score {
  Score {
    total: @total + other.total,
    nearness: @nearness + other.nearness,
    homes: @homes + other.homes,
  }
}

// There's an item for each set of quiet parties, at the sum of their bits. It's none for a set that
// can't be parked at a total as low as the best's.
type Scores = List<Score?>

// Where a quiet party is in a set, and in a score.
data Key { bit: Int, digit: Int }

type Deal {
  assembly: read Assembly,
  keys: List<Key?>,  // for each party, or none if it's touchy
  sets: Size,
  ranks: List<Int>,   // for each street, how many are nearer
  spots: List<Spot>,  // for the touchy parties' groups
}

// Replaces `best` by the proposal that's preferred to all others. Returns false, and leaves it as
// it is, if that might take more than this many steps.
pub fn find(assembly: Assembly, edit best: Proposal, steps: Int) -> Bool {
  if most_steps(assembly) > F64(steps) { return false }

  Assembly { groups, streets, parties, .. } = assembly
  var keys = List.filled<Key?>(parties.all.size, none), bit = 1, digit = 1
  for at, party in reverse parties.all {
    if party.members.any(member => is_touchy(groups[member])) { continue }
    keys[at] = Key { bit, digit }
    bit *= 2
    digit = digit.checked_mul(streets.size) else return false
  }

  var deal = Deal {
    assembly,
    keys,
    sets: bit,
    ranks: streets.map(own => streets.count(other => other.junction < own.junction)),
    spots: List.filled(groups.size, Spot { street: 0, depth: 0 }),
  }

  deal.place_touchy(0, edit best)
  true
}

fn is_touchy(group: Group) -> Bool { group.kind == :band or group.is_nervous }

// Adding two scores takes three sums, and keeping the lesser takes a comparison.
const steps_per_addition = 4.0

// For each street, every set of quiet parties is costed, and every two that don't overlap are
// added.
fn most_steps(assembly: Assembly) -> F64 {
  Assembly { groups, streets, parties, .. } = assembly
  var choices = 1.0
  var costing = F64(groups.size * (1 + groups.count(is_touchy))), adding = steps_per_addition
  for party in parties.all {
    if party.members.any(member => is_touchy(groups[member])) {
      choices *= F64(party.may_use.count(may => may))
    } else {
      costing *= 2.0
      adding *= 3.0
    }
  }

  choices * F64(streets.size) * (costing + adding)
}

// Tries every street for each touchy party, from this one on.
fn Deal.place_touchy(edit self, from: Size, edit best: Proposal) {
  skipped = @keys[from..].find_where(key => key is none) else return @deal_quiet(edit best)
  party = @assembly.parties.all[from + skipped]
  for street, may_use in party.may_use {
    if not may_use { continue }
    for member in party.members { @spots[member].street = street }
    @place_touchy(from + skipped + 1, edit best)
  }
}

fn Deal.deal_quiet(edit self, edit best: Proposal) {
  var by_street = List<Scores>()
  for street in 0..@assembly.streets.size {
    var scores: Scores = List.filled(@sets, none)
    @fill(Queue { street, most: best.total }, 0, edit scores)
    if scores.all(score => score is none) { return }
    by_street.push(scores)
  }

  var parked = by_street.pop() else panic("there are streets")
  for scores in by_street { parked = combine(parked, scores) }
  score = parked[@sets - 1] else return
  assigned = List.filled_by(
    @assembly.groups.size,
    place => match @keys[@assembly.parties.indexes[place]] {
      some(key) => Size(score.homes / key.digit % @assembly.streets.size)
      none => @spots[place].street
    },
  )

  found = Proposal { assigned, total: score.total }
  if found.is_preferred_to(best, @assembly.streets) { best = found }
}

// The groups that are in a street so far.
data Queue {
  street: Size,
  most: i128,
  set: Int = 0,
  length: Int = 0,
  total: i128 = 0,
  digits: Int = 0,
}

// Scores each way to finish filling a street, with the groups from `place` on.
fn Deal.fill(edit self, queue: Queue, place: Size, edit scores: Scores) {
  if queue.length > @assembly.streets[queue.street].length or queue.total > queue.most { return }
  if place == @assembly.groups.size {
    scores[queue.set] = Score {
      total: queue.total,
      nearness: queue.digits * @ranks[queue.street],
      homes: queue.digits * queue.street,
    }

    return
  }

  party = @assembly.parties.of(place)
  var joined = Queue { ..queue, length: queue.length + @assembly.groups[place].length }
  match @keys[@assembly.parties.indexes[place]] {
    none if @spots[place].street == queue.street => {
      @spots[place].depth = queue.length
      joined.total += @cost_of_waiting(place)
      @fill(joined, place + 1, edit scores)
    }
    some(key) if queue.set & key.bit != 0 => @fill(joined, place + 1, edit scores)
    some(key) if party.members[0] == place and party.may_use[queue.street] => {
      joined.set += key.bit
      joined.digits += key.digit
      @fill(joined, place + 1, edit scores)
      @fill(queue, place + 1, edit scores)
    }
    else => @fill(queue, place + 1, edit scores)
  }
}

// To a group that waits in another street, an earlier one's depth makes no difference.
fn Deal.cost_of_waiting(self, behind: Size) -> i128 {
  var total: i128 = 0
  for ahead, group in @assembly.groups[..behind] {
    if not pairs.is_frightening(group, @assembly.groups[behind]) { continue }
    distance =
      waiting.closest_approach(@assembly.streets, @spots[ahead], group.length, @spots[behind])
    total += cost(@assembly.wanted, distance)
  }

  total
}

// Returns the best way to share each set between the streets of `a` and those of `b`.
fn combine(a: Scores, b: Scores) -> Scores {
  var both: Scores = List.filled(a.size, none)
  for first, item in a {
    score = item else continue
    others = a.size - 1 - first
    var second = others
    loop {
      if b[second] is some(more) {
        sum = score.plus(more)
        if both[first + second] is not some(least) or sum < least { both[first + second] = sum }
      }

      if second == 0 { break }
      second = (second - 1) & others  // the next smaller subset
    }
  }

  both
}
