// Puts the printed sheets together.
import ./assembly_map
import ./ceremony { Ceremony }
import ./cue_cards
import ./order_sheet
import ./plan as plans { Plan }
import ./warnings
import ./wording { clock, heading, meters, speed }

pub fn render(ceremony: Ceremony, plan: Plan) -> Text {
  proved require plans.is_sound(ceremony, plan)

  var sections: List<Text> = [summary(ceremony, plan)]
  due = warnings.list(ceremony, plan)
  if not due.is_empty() { sections.push(heading("Warnings") + warnings.lines(due)) }

  sections.push(order_sheet.order_of_march(ceremony, plan))
  sections.push(assembly_map.draw(ceremony, plan))
  sections.push(cue_cards.cue_sheet(ceremony, plan))
  sections.push(cue_cards.cards(ceremony, plan, due))
  sections.join("\n")
}

fn summary(ceremony: Ceremony, plan: Plan) -> Text {
  tail = plan.time_to_pass(plan.length())
  column = """
    {ceremony.title}
    {plan.groups.size.with_noun("group")} in a column of {meters(plan.length())}, at {speed(plan.pace)}.
    Its head crosses the start line at {clock(ceremony, 0)}, and its tail at {clock(ceremony, tail)}.

    """
  slot = ceremony.slot else return column
  column + "Its pace is set to clear the start line by {clock(ceremony, slot)}.\n"
}
