// What the limits allow: widths, the kinds that a street admits, a group's list of streets, and the
// rules that tie groups together.
import ./ceremony { Ceremony, Group, Street }

// Why a street can't take a group, even when it's empty.
pub table Objection | text: Str {
  not_listed        | "isn't on its list"
  wrong_kind        | "doesn't admit its kind"
  too_narrow        | "is too narrow"
  too_short         | "is too short"
}

// Returns the first objection that applies.
pub fn objection(group: Group, street: Street) -> Objection? {
  claim match result {
    none => may_wait(group, street) and group.length <= street.length
    some(:not_listed) => not is_listed(group, street)
    some(:wrong_kind) => is_listed(group, street) and not is_admitted(group, street)
    some(:too_narrow) =>
      is_listed(group, street) and is_admitted(group, street) and not is_wide_enough(group, street)
    some(:too_short) => may_wait(group, street) and street.length < group.length
  }

  if group.waits_in is some(names) and not names.has(street.name) { return :not_listed }
  if street.admits is some(kinds) and not kinds.has(group.kind) { return :wrong_kind }
  if group.width is some(needed) and street.width is some(width) and width < needed {
    return :too_narrow
  }

  if street.length < group.length { :too_short } else { none }
}

// Whether the limits let a group wait in a street, which may still be too short for it.
pub fn allow(group: Group, street: Street) -> Bool {
  claim result == may_wait(group, street)

  objection(group, street) is none | some(:too_short)
}

pub spec fn may_wait(group: Group, street: Street) -> Bool {
  is_listed(group, street) and is_admitted(group, street) and is_wide_enough(group, street)
}

spec fn is_listed(group: Group, street: Street) -> Bool {
  names = group.waits_in else return true
  any name in names { name == street.name }
}

spec fn is_admitted(group: Group, street: Street) -> Bool {
  kinds = street.admits else return true
  any kind in kinds { kind == group.kind }
}

spec fn is_wide_enough(group: Group, street: Street) -> Bool {
  needed = group.width else return true
  width = street.width else return true
  needed <= width
}

// Whether the file gives any limit, even one that bars nothing.
pub fn are_given(ceremony: Ceremony) -> Bool {
  ceremony.groups.any(group => group.width is not none or group.waits_in is not none)
    or ceremony.streets.any(street => street.width is not none or street.admits is not none)
    or ceremony.rules.any(rule => rule is :wait_together(_, _))
}

// Returns the pairs that wait together, as indexes into the ceremony's groups.
pub fn ties(ceremony: Ceremony) -> List<(Size, Size)> {
  ceremony.rules.filter_map(rule => if rule is :wait_together(a, b) { (a, b) } else { none })
}
