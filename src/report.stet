// Puts the printed sheets together.
import ./assembly_map
import ./ceremony { Ceremony }
import ./cue_cards
import ./order_sheet
import ./plan as plans { Plan }
import ./wording { clock, heading, label, meters, speed }

pub fn render(ceremony: Ceremony, plan: Plan) -> Text {
  proved require plans.is_sound(ceremony, plan)

  var sections: List<Text> = [summary(ceremony, plan)]
  var warnings = marching_warnings(plan) + waiting_warnings(ceremony, plan)
  if gap_warning(ceremony, plan) is some(warning) { warnings.push(warning) }
  if not warnings.is_empty() {
    sections.push(heading("Warnings") + warnings.map(warning => "! {warning}\n").join(""))
  }

  sections.push(order_sheet.order_of_march(ceremony, plan))
  sections.push(assembly_map.draw(ceremony, plan))
  sections.push(cue_cards.cue_sheet(ceremony, plan))
  sections.push(cue_cards.cards(ceremony, plan))
  sections.join("\n")
}

fn summary(ceremony: Ceremony, plan: Plan) -> Text {
  tail = plan.time_to_pass(plan.length())
  column = """
    {ceremony.title}
    {plan.groups.size.with_noun("group")} in a column of {meters(plan.length())}, at {speed(plan.pace)}.
    Its head crosses the start line at {clock(ceremony, 0)}, and its tail at {clock(ceremony, tail)}.

    """
  slot = ceremony.slot else return column
  column + "Its pace is set to clear the start line by {clock(ceremony, slot)}.\n"
}

fn marching_warnings(plan: Plan) -> List<Text> {
  var warnings = plan.crowding.map(pair => {
    "{label(plan, pair.behind)} marches {meters(pair.distance)} behind {label(plan, pair.ahead)}, "
      + "and should be {meters(pair.wanted)} away."
  })

  if not warnings.is_empty() {
    warnings.push(
      if plan.is_best_order {
        "No order that keeps the precedence is better spaced."
      } else {
        "This is the best-spaced order that was found. There were too many to try them all."
      }
    )
  }

  warnings
}

fn waiting_warnings(ceremony: Ceremony, plan: Plan) -> List<Text> {
  plan.street_crowding.sorted_by(pair => plan.spots[pair.behind].street).map(pair => {
    (ahead, behind) = (label(plan, pair.ahead), label(plan, pair.behind))
    street = ceremony.streets[plan.spots[pair.behind].street]
    danger = if plan.spots[pair.ahead].street == plan.spots[pair.behind].street {
      "{behind} waits {meters(pair.distance)} behind {ahead}"
    } else {
      "{ahead} comes within {meters(pair.distance)} of {behind}, which waits"
    }

    "{danger} in {street.name}. Keep the band silent there."
  })
}

// Cues are whole seconds, so a group that obeys its card can gain up to two on the one ahead.
fn gap_warning(ceremony: Ceremony, plan: Plan) -> Text? {
  gap = ceremony.spacing.gap
  if plan.groups.size < 2 or gap * 60 >= 2 * plan.pace { return none }
  "A gap of {meters(gap)} is under two seconds' march, so groups may have to check their step."
}
