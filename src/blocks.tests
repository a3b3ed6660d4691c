import ./ceremony { Rule }
import ./testing/models { all_orders, model_allows }
import ./testing/parades { parade }
import ./testing/samples { Drawn, ceremony_of, walkers }

// A has rank 1, B has rank 2, C has rank 3, and D has none.
fn ranked(rules: [Rule]) -> Ceremony {
  groups = [walkers("A", rank: 1), walkers("B", rank: 2), walkers("C", rank: 3), walkers("D")]
  ceremony_of(groups, rules)
}

fn first_order(ceremony: Ceremony) -> List<Size> { build(ceremony).members.join([]) }

fn reasons(rules: [Rule]) -> List<Text> {
  _ = build(ranked(rules)) catch e { return e.reasons }
  []
}

test "seniors go first or last, and ties stay as they were listed" {
  ceremony = ceremony_of([walkers("A", rank: 2), walkers("B", rank: 1), walkers("C", rank: 2)])
  expect first_order(ceremony) == [1, 0, 2]
  expect first_order(Ceremony { ..ceremony, seniors: :last }) == [0, 2, 1]
}

test "rules place a group that has no rank" {
  expect first_order(ranked([:first(3)])) == [3, 0, 1, 2]
  expect first_order(ranked([:before(3, 2)])) == [0, 1, 3, 2]
  expect first_order(ranked([:directly_before(0, 3), :directly_before(0, 3)])) == [0, 3, 1, 2]
}

test "a contradiction is explained" {
  expect reasons([:before(2, 0)])
    == [`"A" goes before "C" by rank`, `"C" goes before "A" by rules[0]`]
  expect reasons([:first(0), :first(3)])
    == [`"A" goes first by rules[0]`, `"D" goes first by rules[1]`]
  expect reasons([:directly_before(3, 0), :last(3)])
    == [`"D" goes last by rules[1]`, `"D" is directly before "A"`]
  expect reasons([:directly_before(0, 2)])
    == [`"A" is directly before "C"`, `"A" goes before "B" by rank`, `"B" goes before "C" by rank`]
  expect reasons([:directly_before(0, 1), :directly_before(3, 1)])
    == [`"A" goes directly before "B" by rules[0]`, `"D" goes directly before "B" by rules[1]`]
  expect reasons([:directly_before(0, 3), :directly_before(3, 0)])
    == [`"A" goes directly before "D" by rules[0]`, `"D" goes directly before "A" by rules[1]`]
}

fn Blocks.allows(self, order: [Size]) -> Bool {
  for at, block in order {
    if order[..at].any(ahead => @must_precede(block, ahead)) { return false }
  }

  true
}

test "blocks allow exactly the orders that the model does" (drawn: Drawn) {
  ceremony = drawn.ceremony()
  expected = all_orders(ceremony.groups.size).filter(order => model_allows(ceremony, order))
  blocks = build(ceremony) catch e {
    expect expected.is_empty() and e.reasons.size >= 2
    return
  }

  allowed = all_orders(blocks.count()).filter(order => blocks.allows(order))
  expect allowed.map(order => blocks.groups_of(order)).sorted() == expected.sorted()
  expect expected.has(blocks.members.join([]))
}

test "a long ceremony whose precedence is known to hold together isn't refused" (seed: u32) {
  ceremony = parade(seed, most_groups: 40)
  order = first_order(ceremony)
  expect order.size == ceremony.groups.size and model_allows(ceremony, order)
}
