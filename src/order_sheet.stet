// Prints the order of march.
import unicode
import ./plan { Plan }
import ./wording { heading, meters }

pub fn order_of_march(plan: Plan) -> Text {
  var rows: List<List<Text>> = [["No.", "Group", "Kind", "Rank", "Length", "From head"]]
  for place, group in plan.groups {
    rows.push([
      "{place + 1}",
      group.name,
      wording.kind(group),
      group.rank.map(rank => "{rank}") else "-",
      meters(group.length),
      meters(plan.offsets[place]),
    ])
  }

  heading("Order of march")
    + "The column has {plan.groups.size.with_noun("group")}, and is {meters(plan.length())} long.\n\n"
    + unicode.format_table(rows, [:right, :left, :left, :right, :right, :right])
}
