import ./testing/models { model_objections }
import ./testing/parades { parades, with_any_limits }
import ./testing/samples { ceremony_of, street, walkers }

// Returns the groups that are tied to this one, however indirectly, and the group itself.
fn model_chain(ceremony: Ceremony, group: Size) -> List<Size> {
  var chain: List<Size> = [group]
  for _ in ceremony.groups {
    for rule in ceremony.rules {
      if rule is :wait_together(a, b) and (chain.has(a) or chain.has(b)) {
        chain.push_unique(a)
        chain.push_unique(b)
      }
    }
  }

  chain.sorted()
}

fn model_can_take(ceremony: Ceremony, street: Street, group: Size) -> Bool {
  chain = model_chain(ceremony, group).map(member => ceremony.groups[member])
  chain.all(member => model_objections(member, street).is_empty())
    and chain.sum(member => member.length) <= street.length
}

fn model_misfit(ceremony: Ceremony) -> Text? {
  (groups, streets) = (ceremony.groups, ceremony.streets)
  for group in groups {
    if streets.any(each => model_objections(group, each).is_empty()) { continue }
    return "{group.name}: {streets.map(each => "{each.name} {model_objections(group, each)[0]}")}"
  }

  for at in 0..groups.size {
    if streets.any(each => model_can_take(ceremony, each, at)) { continue }
    return "{model_chain(ceremony, at).map(member => groups[member].name)}"
  }

  for home in streets {
    var needed = 0
    for at, group in groups {
      if streets.all(each => each == home or not model_can_take(ceremony, each, at)) {
        needed += group.length
      }
    }

    if needed > home.length { return "{home.name}: {needed} in {home.length}" }
  }

  none
}

fn misfit(ceremony: Ceremony) -> Text? {
  check(ceremony) catch e {
    return match e {
      :group(name, objections) => "{name}: {objections.map(each => "{each.0} {each.1.text}")}"
      :chain(names) => "{names}"
      :street(name, needed, available) => "{name}: {needed} in {available}"
    }
  }

  none
}

test "the first misfit is found, and all that it says is so" (seed: u32) {
  for at, parade in parades(seed) {
    ceremony = with_any_limits(seed +% u32(at), parade)
    expect misfit(ceremony) == model_misfit(ceremony)
  }
}

test "a group has to wait in a street if the others are too short, whatever they allow" {
  groups = [walkers("A", 30), walkers("B", 30), walkers("C", 20)]
  streets = [street("X", 29), street("Y", 59)]
  expect check(Ceremony { ..ceremony_of(groups), streets }) fails :street("Y", 60, 59)
}
