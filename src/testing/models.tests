// Slow, plain versions of the rules, for any test to compare with. They share no logic with the
// program, so that one slip can't be in both.
import ../ceremony { Ceremony, Group, Street }

pub fn all_orders(count: Size) -> List<List<Size>> {
  if count == 0 { return [[]] }
  var orders = List<List<Size>>()
  for shorter in all_orders(count - 1) {
    for at in 0..count {
      var order = copy shorter
      order.insert(at, count - 1)
      orders.push(order)
    }
  }

  orders
}

pub fn model_allows(ceremony: Ceremony, order: [Size]) -> Bool {
  var ranks = order.filter_map(group => ceremony.groups[group].rank)
  if ceremony.seniors == :last { ranks.reverse() }
  ranks.is_sorted() and ceremony.rules.all(rule => match rule {
    :first(a) => order[0] == a
    :last(a) => order[order.size - 1] == a
    :before(a, b) => order[position(order, a)..].has(b)
    :directly_before(a, b) => order.get(position(order, a) + 1) == b
    :wait_together(_, _) => true
  })
}

fn position(order: [Size], group: Size) -> Size {
  order.find(group) else panic("an order has every group")
}

// Returns what a street has against a group, in the order that a refusal prefers the reasons.
pub fn model_objections(group: Group, street: Street) -> List<Text> {
  var reasons = List<Text>()
  if group.waits_in?.has(street.name) == false { reasons.push("isn't on its list") }
  if street.admits?.has(group.kind) == false { reasons.push("doesn't admit its kind") }
  if (group.width else 1) > (street.width else 1_000_000) { reasons.push("is too narrow") }
  if group.length > street.length { reasons.push("is too short") }
  reasons
}

// `assigned` has the streets of the first groups in `order`, or of them all.
pub fn model_keeps_limits(ceremony: Ceremony, order: [Size], assigned: [Size]) -> Bool {
  for place, home in assigned {
    if not model_objections(ceremony.groups[order[place]], ceremony.streets[home]).is_empty() {
      return false
    }
  }

  for rule in ceremony.rules {
    :wait_together(a, b) = rule else continue
    homes = [a, b].filter_map(group => assigned.get(position(order, group)))
    if homes.size == 2 and homes[0] != homes[1] { return false }
  }

  true
}

// The total that README.md describes, for groups in marching order and each one's street. It's none
// if a street is overfull.
pub fn model_total(ceremony: Ceremony, groups: [Group], assigned: [Size]) -> Int? {
  var total = 0
  for place, behind in groups {
    home = ceremony.streets[assigned[place]]
    var depth = 0
    for other in 0..place {
      if assigned[other] == assigned[place] { depth += groups[other].length }
    }

    if depth + behind.length > home.length { return none }

    var between = depth
    for other, ahead in groups[..place] {
      is_together = assigned[other] == assigned[place]
      if is_together { between -= ahead.length }
      if not (ahead.kind == :band or behind.kind == :band) { continue }
      if not (ahead.is_nervous or behind.is_nervous) { continue }

      along_route = max(home.junction - ceremony.streets[assigned[other]].junction, 0)
      distance = if is_together { between } else { depth + along_route }
      total += max(ceremony.spacing.band_to_nervous_horses - distance, 0).pow(2)
    }
  }

  total
}

// Whether every group has a street, and no street is overfull.
pub fn model_fits(lengths: [Int], rooms: [Int], assigned: [Size]) -> Bool {
  var free = copy rooms
  for group, length in lengths { free[assigned[group]] -= length }
  assigned.size == lengths.size and free.all(room => room >= 0)
}

// Tries every street for every group. If there are limits, `may_use` has a row for each group.
pub fn model_can_pack(lengths: [Int], rooms: [Int], may_use: [List<Bool>] = []) -> Bool {
  length = lengths.first() else return true
  for street, room in rooms {
    if room < length or (may_use.first() is some(row) and not row[street]) { continue }
    var rest = copy rooms
    rest[street] -= length
    if model_can_pack(lengths[1..], rest, may_use.last_items(lengths.size - 1)) { return true }
  }

  false
}

// A choice of streets. The lesser is the safer, and then the nearer in marching order. Only if all
// are equally near does the file's order of streets decide.
pub data Ranking { total: Int, junctions: List<Int>, assigned: List<Size> }

pub Ranking is Ordered

// Tries every street for every group, and returns the best choice that keeps the limits, if any.
pub fn model_best(ceremony: Ceremony, order: [Size]) -> Ranking? {
  best_from(ceremony, order, order.map(group => ceremony.groups[group]), [])
}

fn best_from(ceremony: Ceremony, order: [Size], groups: [Group], assigned: [Size]) -> Ranking? {
  if not model_keeps_limits(ceremony, order, assigned) { return none }
  total = try model_total(ceremony, groups[..assigned.size], assigned)
  if assigned.size == groups.size {
    junctions = assigned.map(home => Int(ceremony.streets[home].junction))
    return Ranking { total, junctions, assigned: copy assigned }
  }

  var found = List<Ranking>()
  for home in 0..ceremony.streets.size {
    if best_from(ceremony, order, groups, assigned + [home]) is some(best) { found.push(best) }
  }

  found.min()
}
