// Turns the ranks and rules into blocks, and says which block has to precede which. A block is a
// run of groups that `directly_before` rules tie together, or one group by itself. Any order of
// blocks that respects `must_precede` keeps the precedence, and no other order does.
import graph { Graph }
import ./ceremony { Ceremony }

// The ranks and rules can't all be kept. Each reason is a demand that takes part in the clash.
pub data Contradiction { reasons: List<Text> }

pub type Blocks {
  pub readonly members: List<List<Size>>,  // each block's groups, from front to back
  precedes: List<List<Bool>>,
}

pub fn Blocks.count(self) -> Size { @members.size }

pub fn Blocks.must_precede(self, ahead: Size, behind: Size) -> Bool { @precedes[ahead][behind] }

// Returns the groups of these blocks, from front to back.
pub fn Blocks.groups_of(self, order: [Size]) -> List<Size> {
  order.flat_map(block => @members[block])
}

// Returns the blocks, numbered in an order that keeps the precedence. Where there's a choice, the
// block that's listed first in the file goes first.
pub fn build(ceremony: Ceremony) -> Blocks {
  listed = relate(ceremony, tie_together(ceremony))
  order = listed.sort() else fail explain_cycle(ceremony, listed)
  relate(ceremony, order.map(block => listed.members[block]))
}

// One group has to be somewhere ahead of another, because of a rule or else because of their ranks.
data Demand { ahead: Size, behind: Size, rule: Size? }

fn for_each_demand<E>(ceremony: Ceremony, handle: fn(Demand) fails E) {
  for ahead, a in ceremony.groups {
    a_rank = a.rank else continue
    for behind, b in ceremony.groups {
      b_rank = b.rank else continue
      goes_ahead = if ceremony.seniors == :first { a_rank < b_rank } else { a_rank > b_rank }
      if goes_ahead { handle(Demand { ahead, behind, rule: none }) }
    }
  }

  for at, rule in ceremony.rules {
    match rule {
      :first(ahead) => for behind in 0..ceremony.groups.size {
        if behind != ahead { handle(Demand { ahead, behind, rule: at }) }
      }
      :last(behind) => for ahead in 0..ceremony.groups.size {
        if ahead != behind { handle(Demand { ahead, behind, rule: at }) }
      }
      :before(ahead, behind) | :directly_before(ahead, behind) =>
        handle(Demand { ahead, behind, rule: at })
      :wait_together(_, _) => {}
    }
  }
}

fn tie_together(ceremony: Ceremony) -> List<List<Size>> {
  // For each group, these hold the rule that ties another directly behind it, or directly ahead.
  var tie_behind = Map<Size, Demand>(), tie_ahead = Map<Size, Demand>()
  for at, rule in ceremony.rules {
    :directly_before(ahead, behind) = rule else continue
    tie = Demand { ahead, behind, rule: at }
    for rival in [tie_behind.get_or_insert(ahead, tie), tie_ahead.get_or_insert(behind, tie)] {
      if rival.ahead != ahead or rival.behind != behind {
        fail contradiction(ceremony, [rival, tie])
      }
    }
  }

  var runs = List<List<Size>>()
  for head in 0..ceremony.groups.size {
    if tie_ahead.has(head) { continue }
    var run: List<Size> = [head]
    while tie_behind.swap_remove(run[run.size - 1]) is some(tie) { run.push(tie.behind) }
    runs.push(run)
  }

  // A tie that no run has used is part of a ring, which has no head.
  if not tie_behind.is_empty() {
    fail contradiction(ceremony, tie_behind.values().sorted_by(tie => tie.rule else 0))
  }

  runs
}

data Place { block: Size, position: Size }

fn places_of(ceremony: Ceremony, members: [List<Size>]) -> List<Place> {
  var places = List.filled(ceremony.groups.size, Place { block: 0, position: 0 })
  for block, groups in members {
    for position, group in groups { places[group] = Place { block, position } }
  }

  places
}

fn relate(ceremony: Ceremony, take members: List<List<Size>>) -> Blocks {
  places = places_of(ceremony, members)
  var precedes = List.filled(members.size, List.filled(members.size, false))
  for_each_demand(ceremony, demand => {
    ahead = places[demand.ahead]
    behind = places[demand.behind]
    if ahead.block != behind.block {
      precedes[ahead.block][behind.block] = true
    } else if ahead.position > behind.position {
      tied = members[ahead.block][behind.position..=ahead.position]
      fail Contradiction { reasons: [describe(ceremony, demand), describe_run(ceremony, tied)] }
    }
  })

  Blocks { members, precedes }
}

// Returns, for each block, how many blocks have to precede it.
pub fn Blocks.predecessor_counts(self) -> List<Int> {
  var counts = List.filled(@count(), 0)
  for row in @precedes {
    for behind, is_demanded in row {
      if is_demanded { counts[behind] += 1 }
    }
  }

  counts
}

// Returns none if the demands form a cycle.
fn Blocks.sort(self) -> List<Size>? {
  var order = List<Size>(), waiting_for = @predecessor_counts()
  while order.size < @count() {
    next = try waiting_for.find(0)
    order.push(next)
    waiting_for[next] = -1  // It's placed, so it mustn't be found again.
    for behind in 0..@count() {
      if @must_precede(next, behind) { waiting_for[behind] -= 1 }
    }
  }

  order
}

// Returns a short cycle, in which each block has to precede the next, and the last the first.
fn Blocks.find_cycle(self) -> List<Int> {
  demands = Graph.filled_by(@count(), (edges, ahead) => {
    for behind in 0..@count() {
      if @must_precede(ahead, behind) { edges.add(behind) }
    }
  })

  _ = demands.reverse_toposort() catch cycle {
    start = Int(cycle.nodes[0])
    return demands.shortest_path(start, block => @must_precede(block, start))
      else panic("a block on a cycle leads back to itself")
  }

  panic("blocks that can't be sorted have a cycle")
}

fn explain_cycle(ceremony: Ceremony, blocks: Blocks) -> Contradiction {
  places = places_of(ceremony, blocks.members)
  cycle = blocks.find_cycle()
  next_block =
    Map.of_pairs(List.filled_by(cycle.size, at => (cycle[at], cycle[(at + 1) % cycle.size])))
  var demand_from = Map<Int, Demand>()
  for_each_demand(ceremony, demand => {
    from = places[demand.ahead].block
    if next_block.get(from) == places[demand.behind].block { demand_from[from] = demand }
  })

  var reasons = List<Text>()
  for block in cycle {
    if blocks.members[block].size > 1 {
      reasons.push(describe_run(ceremony, blocks.members[block]))
    }

    reasons.push(describe(ceremony, demand_from.get(block) else panic("each step has a demand")))
  }

  Contradiction { reasons }
}

fn contradiction(ceremony: Ceremony, demands: [Demand]) -> Contradiction {
  Contradiction { reasons: demands.map(demand => describe(ceremony, demand)) }
}

fn describe(ceremony: Ceremony, demand: Demand) -> Text {
  ahead = quoted_name(ceremony, demand.ahead)
  behind = quoted_name(ceremony, demand.behind)
  at = demand.rule else return "{ahead} goes before {behind} by rank"
  match ceremony.rules[at] {
    :first(_) => "{ahead} goes first by rules[{at}]"
    :last(_) => "{behind} goes last by rules[{at}]"
    :before(_, _) => "{ahead} goes before {behind} by rules[{at}]"
    :directly_before(_, _) => "{ahead} goes directly before {behind} by rules[{at}]"
    :wait_together(_, _) => panic("waiting together demands nothing of the order")
  }
}

fn describe_run(ceremony: Ceremony, groups: [Size]) -> Text {
  groups.map(group => quoted_name(ceremony, group)).join(" is directly before ")
}

fn quoted_name(ceremony: Ceremony, group: Size) -> Text { "\"{ceremony.groups[group].name}\"" }
