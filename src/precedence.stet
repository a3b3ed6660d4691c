// What it means for an order to keep the given precedence, and a check of that. An order lists
// indexes into the ceremony's groups, from the head of the column to its tail. The code that
// chooses orders shares nothing with this module.
import ./ceremony { Ceremony, Group, Rule, Seniors }

pub spec fn has_every_group_once(groups: [Group], order: [Size]) -> Bool {
  order.size == groups.size
    and (every group in order { group < groups.size })
    and (every group in 0..groups.size { order.has(group) })
    and (every behind in 0..order.size {
      every ahead in 0..behind { order[ahead] != order[behind] }
    })
}

spec fn ranks_allow(seniors: Seniors, ahead: Group, behind: Group) -> Bool {
  if ahead.rank is some(ahead_rank) and behind.rank is some(behind_rank) {
    match seniors {
      :first => ahead_rank <= behind_rank
      :last => ahead_rank >= behind_rank
    }
  } else {
    true
  }
}

pub spec fn keeps_ranks(ceremony: Ceremony, order: [Size]) -> Bool {
  every behind in 0..order.size {
    every ahead in 0..behind {
      ranks_allow(ceremony.seniors, ceremony.groups[order[ahead]], ceremony.groups[order[behind]])
    }
  }
}

pub spec fn keeps_rule(rule: Rule, order: [Size]) -> Bool {
  match rule {
    :first(group) => order.first() == group
    :last(group) => order.last() == group
    :before(ahead, behind) =>
      order.find(ahead) is some(i) and order.find(behind) is some(j) and i < j
    :directly_before(ahead, behind) =>
      order.find(ahead) is some(i) and order.find(behind) is some(j) and i + 1 == j
    :wait_together(_, _) => true
  }
}

pub spec fn keeps_precedence(ceremony: Ceremony, order: [Size]) -> Bool {
  has_every_group_once(ceremony.groups, order)
    and keeps_ranks(ceremony, order)
    and every rule in ceremony.rules { keeps_rule(rule, order) }
}

pub fn is_valid(ceremony: Ceremony, order: [Size]) -> Bool {
  claim result == keeps_precedence(ceremony, order)

  is_complete(ceremony.groups, order)
    and is_in_rank_order(ceremony, order)
    and ceremony.rules.all(rule => obeys(rule, order))
}

fn is_complete(groups: [Group], order: [Size]) -> Bool {
  claim result == has_every_group_once(groups, order)

  if order.size != groups.size { return false }
  for at, group in order {
    if group >= groups.size or order[..at].has(group) or not order.has(at) { return false }
  }

  true
}

fn is_in_rank_order(ceremony: Ceremony, order: [Size]) -> Bool {
  proved require every group in order { group < ceremony.groups.size }
  claim result == keeps_ranks(ceremony, order)

  for behind in 0..order.size {
    behind_rank = ceremony.groups[order[behind]].rank else continue
    for ahead in 0..behind {
      ahead_rank = ceremony.groups[order[ahead]].rank else continue
      if ceremony.seniors == :first and ahead_rank > behind_rank { return false }
      if ceremony.seniors == :last and ahead_rank < behind_rank { return false }
    }
  }

  true
}

fn obeys(rule: Rule, order: [Size]) -> Bool {
  claim result == keeps_rule(rule, order)

  match rule {
    :first(group) => order.find(group) == 0
    :last(group) => order.last() == group
    :before(ahead, behind) => places_apart(order, ahead, behind) is some(places) and places > 0
    :directly_before(ahead, behind) => places_apart(order, ahead, behind) == 1
    :wait_together(_, _) => true
  }
}

fn places_apart(order: [Size], ahead: Size, behind: Size) -> Int? {
  (try order.find(behind)) - (try order.find(ahead))
}
