// Prints the marshal's list of cues, and a card for each group.
import unicode
import ./ceremony { Ceremony }
import ./cues { FinePace }
import ./plan { Plan }
import ./wording { clock, fine_speed, heading, label, meters, speed }

pub fn cue_sheet(ceremony: Ceremony, plan: Plan) -> Text {
  var rows: List<List<Text>> = [["Step off", "Street", "Group"]]
  for place in plan.places().sorted_by(place => plan.cues[place].leave) {
    street = ceremony.streets[plan.spots[place].street]
    rows.push([clock(ceremony, plan.cues[place].leave), street.name, label(plan, place)])
  }

  heading("Cue sheet") + unicode.format_table(rows, [])
}

pub fn cards(ceremony: Ceremony, plan: Plan) -> Text {
  cut_line = "- ".repeat(39) + "-\n"
  heading("Cue cards") + plan.places().map(place => card(ceremony, plan, place)).join(cut_line)
}

fn card(ceremony: Ceremony, plan: Plan, place: Size) -> Text {
  spot = plan.spots[place]
  cue = plan.cues[place]
  street = ceremony.streets[spot.street].name
  onward = "and march at {speed(plan.pace)}."
  var rows = List<List<Text>>()
  if plan.spots[..place].find_last_where(other => other.street == spot.street) is some(ahead) {
    rows.push(["Wait", "In {street}, {meters(spot.depth)} in, behind {label(plan, ahead)}."])
    rows.push([clock(ceremony, cue.leave), "Step off {approach(plan, place)}."])
    rows.push([clock(ceremony, cue.join), "Turn onto the route, {onward}"])
  } else {
    rows.push(["Wait", "In {street}, at the junction."])
    rows.push([clock(ceremony, cue.leave), "Step off onto the route, {onward}"])
  }

  for line in following(ceremony, plan, place) { rows.push(["", line]) }
  rows.push([clock(ceremony, plan.time_to_pass(plan.offsets[place])), "Cross the start line."])
  "\n{label(plan, place)}\n{unicode.format_table(rows, [])}\n"
}

fn approach(plan: Plan, place: Size) -> Text {
  own = plan.groups[place].pace
  pace = plan.cues[place].pace
  if pace == FinePace(own) { return "at your own pace, {speed(own)}" }
  "early to let out those behind you, at about {fine_speed(pace)}"
}

fn following(ceremony: Ceremony, plan: Plan, place: Size) -> List<Text> {
  if place == 0 { return ["You lead the procession."] }

  follow = "Follow {meters(ceremony.spacing.gap)} behind {label(plan, place - 1)}."
  own_street = ceremony.streets[plan.spots[place].street]
  their_street = ceremony.streets[plan.spots[place - 1].street]
  if their_street.junction >= own_street.junction { return [follow] }
  [follow, "They join further on, at {their_street.name}, so don't close up."]
}
