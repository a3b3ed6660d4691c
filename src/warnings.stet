// Words the warnings, for the top of the report and for the cards.
import ./ceremony { Ceremony }
import ./pairs { Crowding }
import ./plan { Plan }
import ./wording { label, meters }

pub data Warning {
  text: Text,
  pair: Crowding? = none,  // the two groups that it names, if it names any
}

pub fn list(ceremony: Ceremony, plan: Plan) -> List<Warning> {
  var warnings = marching_warnings(plan) + waiting_warnings(ceremony, plan)
  if gap_warning(ceremony, plan) is some(text) { warnings.push(Warning { text }) }
  warnings
}

pub fn lines(warnings: [Warning]) -> Text { warnings.map(warning => "! {warning.text}\n").join("") }

// Returns the warnings for each of this many places in the column.
pub fn by_place(warnings: [Warning], places: Size) -> List<List<Warning>> {
  require warnings.all(warning => warning.pair is not some(pair) or pair.ahead != pair.behind)

  // Each group gets just the warnings that name it, in the same order.
  claim result.size == places
  claim every place in 0..places {
    result[place] == warnings.filter(warning => warning.names(place))
  }

  var shared = List.filled(places, List<Warning>())
  for warning in warnings {
    pair = warning.pair else continue
    shared[pair.ahead].push(warning)
    shared[pair.behind].push(warning)
  }

  shared
}

spec fn Warning.names(self, place: Int) -> Bool {
  @pair is some(pair) and (pair.ahead == place or pair.behind == place)
}

fn marching_warnings(plan: Plan) -> List<Warning> {
  var warnings = plan.crowding.map(pair => {
    (ahead, behind) = (label(plan, pair.ahead), label(plan, pair.behind))
    text = "{behind} marches {meters(pair.distance)} behind {ahead}, "
      + "and should be {meters(pair.wanted)} away."
    Warning { text, pair }
  })

  if not warnings.is_empty() {
    warnings.push(Warning {
      text: if plan.is_best_order {
        "No order that keeps the precedence is better spaced."
      } else {
        "This is the best-spaced order that was found. There were too many to try them all."
      },
    })
  }

  warnings
}

fn waiting_warnings(ceremony: Ceremony, plan: Plan) -> List<Warning> {
  var warnings = plan.street_crowding
    .sorted_by(pair => plan.spots[pair.behind].street)
    .map(pair => {
      (ahead, behind) = (label(plan, pair.ahead), label(plan, pair.behind))
      street = ceremony.streets[plan.spots[pair.behind].street]
      danger = if plan.spots[pair.ahead].street == plan.spots[pair.behind].street {
        "{behind} waits {meters(pair.distance)} behind {ahead}"
      } else {
        "{ahead} comes within {meters(pair.distance)} of {behind}, which waits"
      }

      Warning { text: "{danger} in {street.name}. Keep the band silent there.", pair }
    })

  if not warnings.is_empty() and not plan.has_safest_streets {
    warnings.push(Warning {
      text: "These are the safest streets that were found. There were too many to try them all.",
    })
  }

  warnings
}

// Cues are whole seconds, so a group that obeys its card can gain up to two on the one ahead.
fn gap_warning(ceremony: Ceremony, plan: Plan) -> Text? {
  gap = ceremony.spacing.gap
  if plan.groups.size < 2 or gap * 60 >= 2 * plan.pace { return none }
  "A gap of {meters(gap)} is under two seconds' march, so groups may have to check their step."
}
