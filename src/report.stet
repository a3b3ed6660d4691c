// Puts the printed sheets together.
import ./assembly_map
import ./ceremony { Ceremony, Spacing }
import ./cue_cards
import ./order_sheet
import ./plan { Plan }
import ./spacing
import ./wording { clock, heading, label, meters, speed }

pub fn render(ceremony: Ceremony, plan: Plan) -> Text {
  var sections: List<Text> = [summary(ceremony, plan)]
  warnings = marching_warnings(plan) + waiting_warnings(ceremony, plan)
  if not warnings.is_empty() {
    sections.push(heading("Warnings") + warnings.map(warning => "! {warning}\n").join(""))
  }

  sections.push(order_sheet.order_of_march(ceremony, plan))
  sections.push(assembly_map.draw(ceremony, plan))
  sections.push(cue_cards.cue_sheet(ceremony, plan))
  sections.push(cue_cards.cards(ceremony, plan))
  sections.join("\n")
}

fn summary(ceremony: Ceremony, plan: Plan) -> Text {
  end = plan.time_to_pass(plan.length())
  """
    {ceremony.title}
    {plan.groups.size.with_noun("group")} in a column of {meters(plan.length())}, at {speed(plan.pace)}.
    Its head crosses the start line at {clock(ceremony, 0)}, and its tail at {clock(ceremony, end)}.

    """
}

fn marching_warnings(plan: Plan) -> List<Text> {
  var warnings = plan.crowding.map(pair => {
    "{label(plan, pair.behind)} marches {meters(pair.distance)} behind {label(plan, pair.ahead)}, "
      + "and should be {meters(pair.wanted)} away."
  })

  if not warnings.is_empty() {
    warnings.push(
      if plan.is_best_order {
        "No order that keeps the precedence is better spaced."
      } else {
        "This is the best-spaced order that was found. There were too many to try them all."
      }
    )
  }

  warnings
}

// Two bands may wait side by side, but one that tunes up beside nervous horses is a danger.
fn waiting_warnings(ceremony: Ceremony, plan: Plan) -> List<Text> {
  wanted = Spacing { ..ceremony.spacing, between_bands: 0 }
  var warnings = List<Text>()
  for index, street in ceremony.streets {
    places = plan.waiting_in(index)
    groups = places.map(place => plan.groups[place])
    depths = places.map(place => plan.spots[place].depth)
    for pair in spacing.find_crowding(wanted, groups, depths) {
      (ahead, behind) = (label(plan, places[pair.ahead]), label(plan, places[pair.behind]))
      warnings.push(
        "{behind} waits {meters(pair.distance)} behind {ahead} in {street.name}. "
          + "Keep the band silent there."
      )
    }
  }

  warnings
}
