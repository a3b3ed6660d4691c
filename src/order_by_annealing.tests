import ./indexes { indexes_below }
import ./strain { Goal }
import ./testing/models { model_allows }
import ./testing/samples { Drawn }

test "annealing keeps the precedence, and keeps count of the strain" (drawn: Drawn) {
  ceremony = drawn.ceremony()
  column = blocks.build(ceremony) catch _ { return }
  var gauge = Gauge.new(ceremony, column, each(Goal.all))
  listed = indexes_below(column.count())
  listed_strain = gauge.measure(listed)

  var best = Candidate { order: listed, strain: listed_strain }
  improve(column, edit gauge, edit best, steps_per_block: 2_000)
  expect model_allows(ceremony, column.groups_of(best.order))
  expect best.strain == gauge.measure(best.order) and best.strain <= listed_strain
}
