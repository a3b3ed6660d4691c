// Prints the order of march.
import unicode
import ./ceremony { Ceremony }
import ./plan { Plan }
import ./wording { heading, meters }

pub fn order_of_march(ceremony: Ceremony, plan: Plan) -> Text {
  var rows: List<List<Text>> = [["No.", "Group", "Kind", "Rank", "Length", "From head", "Waits in"]]
  for place, group in plan.groups {
    rows.push([
      "{place + 1}",
      group.name,
      wording.kind(group),
      group.rank.map(rank => "{rank}") else "-",
      meters(group.length),
      meters(plan.offsets[place]),
      ceremony.streets[plan.spots[place].street].name,
    ])
  }

  heading("Order of march")
    + unicode.format_table(rows, [:right, :left, :left, :right, :right, :right])
}
