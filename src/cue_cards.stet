// Prints the marshal's list of cues, and a card for each group.
import unicode
import ./ceremony { Ceremony }
import ./cues { FinePace }
import ./plan as plans { Plan }
import ./warnings { Warning }
import ./wording { clock, fine_speed, heading, label, meters, speed }

pub fn cue_sheet(ceremony: Ceremony, plan: Plan) -> Text {
  proved require plans.is_sound(ceremony, plan)

  var rows: List<List<Text>> = [["Step off", "Street", "Group"]]
  for place in plan.calling_order() {
    street = ceremony.streets[plan.spots[place].street]
    rows.push([clock(ceremony, plan.cues[place].leave), street.name, label(plan, place)])
  }

  heading("Cue sheet") + unicode.format_table(rows, [])
}

pub fn cards(ceremony: Ceremony, plan: Plan, due: [Warning]) -> Text {
  proved require plans.is_sound(ceremony, plan)

  cut_line = "- ".repeat(39) + "-\n"
  own = warnings.by_place(due, plan.groups.size)
  all = plan.places().map(place => "\n{card(ceremony, plan, place)}{warnings.lines(own[place])}\n")
  heading("Cue cards") + all.join(cut_line)
}

fn card(ceremony: Ceremony, plan: Plan, place: Size) -> Text {
  proved require plans.is_sound(ceremony, plan) and place < plan.groups.size

  var rows = way_to_route(ceremony, plan, place)
  for line in following(ceremony, plan, place) { rows.push(["", line]) }
  rows.push([clock(ceremony, plan.time_to_pass(plan.offsets[place])), "Cross the start line."])
  "{label(plan, place)}\n{unicode.format_table(rows, [])}"
}

// Returns the rows that take a group from its spot onto the route.
fn way_to_route(ceremony: Ceremony, plan: Plan, place: Size) -> List<List<Text>> {
  proved require plans.is_sound(ceremony, plan) and place < plan.groups.size

  // The second row sets the group off, and the last sends it onto the route. They're the same row
  // only for a group that waits at the junction.
  claim result.size == if plan.spots[place].depth == 0 { 2 } else { 3 }
  claim result[1][0] == clock(ceremony, plan.cues[place].leave)
  claim result[result.size - 1][0] == clock(ceremony, plan.cues[place].join)

  spot = plan.spots[place]
  cue = plan.cues[place]
  street = ceremony.streets[spot.street].name
  onward = "and march at {speed(plan.pace)}."
  ahead = plan.waits_behind(place) else return [
    ["Wait", "In {street}, at the junction."],
    [clock(ceremony, cue.leave), "Step off onto the route, {onward}"],
  ]

  [
    ["Wait", "In {street}, {meters(spot.depth)} in, behind {label(plan, ahead)}."],
    [clock(ceremony, cue.leave), "Step off {approach(plan, place)}."],
    [clock(ceremony, cue.join), "Turn onto the route, {onward}"],
  ]
}

fn approach(plan: Plan, place: Size) -> Text {
  own = plan.groups[place].pace
  pace = plan.cues[place].pace
  if pace == FinePace(own) { return "at your own pace, {speed(own)}" }
  "early to let out those behind you, at about {fine_speed(pace)}"
}

fn following(ceremony: Ceremony, plan: Plan, place: Size) -> List<Text> {
  if place == 0 { return ["You lead the procession."] }

  follow = "Follow {meters(ceremony.spacing.gap)} behind {label(plan, place - 1)}."
  own_street = ceremony.streets[plan.spots[place].street]
  their_street = ceremony.streets[plan.spots[place - 1].street]
  if their_street.junction >= own_street.junction { return [follow] }
  [follow, "They join further on, at {their_street.name}, so don't close up."]
}
