// What the limits allow: widths, the kinds that a street admits, a group's list of streets, and the
// rules that tie groups together.
import ./ceremony { Ceremony, Group, Rule, Street }

// Why a street can't take a group, even when it's empty.
pub table Objection | text: Str {
  not_listed        | "isn't on its list"
  wrong_kind        | "doesn't admit its kind"
  too_narrow        | "is too narrow"
  too_short         | "is too short"
}

// Returns the first objection that applies.
pub fn objection(group: Group, street: Street) -> Objection? {
  claim match result {
    none => may_wait(group, street) and group.length <= street.length
    some(:not_listed) => not is_listed(group, street)
    some(:wrong_kind) => is_listed(group, street) and not is_admitted(group, street)
    some(:too_narrow) =>
      is_listed(group, street) and is_admitted(group, street) and not is_wide_enough(group, street)
    some(:too_short) => may_wait(group, street) and street.length < group.length
  }

  if group.waits_in is some(names) and not names.has(street.name) { return :not_listed }
  if street.admits is some(kinds) and not kinds.has(group.kind) { return :wrong_kind }
  if group.width is some(needed) and street.width is some(width) and width < needed {
    return :too_narrow
  }

  if street.length < group.length { :too_short } else { none }
}

// Whether the limits let a group wait in a street, which may still be too short for it.
pub fn allow(group: Group, street: Street) -> Bool {
  claim result == may_wait(group, street)

  objection(group, street) is none | some(:too_short)
}

pub spec fn may_wait(group: Group, street: Street) -> Bool {
  is_listed(group, street) and is_admitted(group, street) and is_wide_enough(group, street)
}

spec fn is_listed(group: Group, street: Street) -> Bool {
  names = group.waits_in else return true
  any name in names { name == street.name }
}

spec fn is_admitted(group: Group, street: Street) -> Bool {
  kinds = street.admits else return true
  any kind in kinds { kind == group.kind }
}

spec fn is_wide_enough(group: Group, street: Street) -> Bool {
  needed = group.width else return true
  width = street.width else return true
  needed <= width
}

// Whether the file gives any limit, even one that bars nothing.
pub fn are_given(ceremony: Ceremony) -> Bool {
  ceremony.groups.any(group => group.width is not none or group.waits_in is not none)
    or ceremony.streets.any(street => street.width is not none or street.admits is not none)
    or ceremony.rules.any(rule => rule is :wait_together(_, _))
}

// Returns the pairs that wait together, as indexes into the ceremony's groups.
pub fn ties(ceremony: Ceremony) -> List<(Size, Size)> {
  ceremony.rules.filter_map(rule => if rule is :wait_together(a, b) { (a, b) } else { none })
}

// Returns the same pairs by their places in the column.
pub fn ties_by_place(ceremony: Ceremony, order: [Size]) -> List<(Size, Size)> {
  ties(ceremony).map(((a, b)) => (place_of(a, order), place_of(b, order)))
}

fn place_of(group: Size, order: [Size]) -> Size {
  order.find(group) else panic("an order has every group")
}

// No group waits where a limit forbids, and tied groups share a street. `assigned` has the street
// for each place in the column.
pub spec fn keeps_limits(ceremony: Ceremony, order: [Size], assigned: [Size]) -> Bool {
  (every place, group in order {
    may_wait(ceremony.groups[group], ceremony.streets[assigned[place]])
  }) and every rule in ceremony.rules { keeps_tie(rule, order, assigned) }
}

spec fn keeps_tie(rule: Rule, order: [Size], assigned: [Size]) -> Bool {
  :wait_together(a, b) = rule else return true
  order.find(a) is some(i) and order.find(b) is some(j) and assigned[i] == assigned[j]
}

// This goes by the ceremony itself, and not by the parties that the searches work with.
pub fn are_kept(ceremony: Ceremony, order: [Size], assigned: [Size]) -> Bool {
  require assigned.size == order.size
  claim if result { keeps_limits(ceremony, order, assigned) }

  for place, group in order {
    if not allow(ceremony.groups[group], ceremony.streets[assigned[place]]) { return false }
  }

  for rule in ceremony.rules {
    :wait_together(a, b) = rule else continue
    if assigned[place_of(a, order)] != assigned[place_of(b, order)] { return false }
  }

  true
}
