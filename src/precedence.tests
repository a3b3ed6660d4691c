import ./testing/models { all_orders, model_allows }
import ./testing/samples { Drawn, ceremony_of, walkers }

test "the check agrees with the model on every order" (drawn: Drawn) {
  ceremony = drawn.ceremony()
  for order in all_orders(ceremony.groups.size) {
    expect is_valid(ceremony, order) == model_allows(ceremony, order)
  }
}

test "the check refuses an order that drops, repeats or invents a group" {
  ceremony = ceremony_of([walkers("A"), walkers("B")])
  expect is_valid(ceremony, [1, 0])
  expect not is_valid(ceremony, [0])
  expect not is_valid(ceremony, [1, 1])
  expect not is_valid(ceremony, [0, 2])
}
