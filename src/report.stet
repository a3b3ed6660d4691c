// Puts the printed sheets together.
import ./ceremony { Ceremony }
import ./order_sheet
import ./plan { Plan }
import ./wording { heading, label, meters }

pub fn render(ceremony: Ceremony, plan: Plan) -> Text {
  var sections: List<Text> = ["{ceremony.title}\n"]
  warnings = list_warnings(plan)
  if not warnings.is_empty() {
    sections.push(heading("Warnings") + warnings.map(warning => "! {warning}\n").join(""))
  }

  sections.push(order_sheet.order_of_march(ceremony, plan))
  sections.join("\n")
}

fn list_warnings(plan: Plan) -> List<Text> {
  var warnings = plan.crowding.map(pair => {
    "{label(plan, pair.behind)} marches {meters(pair.distance)} behind {label(plan, pair.ahead)}, "
      + "and should be {meters(pair.wanted)} away."
  })

  if not warnings.is_empty() {
    warnings.push(
      if plan.is_best_order {
        "No order that keeps the precedence is better spaced."
      } else {
        "This is the best-spaced order that was found. There were too many to try them all."
      }
    )
  }

  warnings
}
