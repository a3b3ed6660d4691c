// Makes the whole plan for a ceremony.
import ./ceremony { Ceremony, Group, Pace }
import ./cues { Cue }
import ./ordering
import ./parking { Spot }
import ./precedence
import ./spacing { Crowding }

// The lists from `order` on have one item for each place in the column, from head to tail.
pub data Plan {
  pace: Pace,  // the column's
  crowding: List<Crowding>,
  is_best_order: Bool,
  order: List<Size>,  // indexes into the ceremony's groups
  groups: List<Group>,
  offsets: List<Int>,  // meters behind the head of the column
  spots: List<Spot>,
  cues: List<Cue>,
}

pub fn make(ceremony: Ceremony) -> Plan {
  claim if succeeds { is_ordered(ceremony, result) }
  claim if succeeds {
    parking.is_parked(result.groups, ceremony.streets, result.spots)
      and parking.is_nose_to_tail(result.groups, result.spots)
      and parking.overfills_no_street(result.groups, ceremony.streets, result.spots)
  }

  claim if succeeds { is_timed(ceremony, result) }
  claim if succeeds {
    spacing.lists_all_crowding(ceremony.spacing, result.groups, result.offsets, result.crowding)
      and spacing.lists_only_crowding(
        ceremony.spacing, result.groups, result.offsets, result.crowding,
      )
  }

  choice = ordering.choose(ceremony)
  order = choice.order
  if not precedence.is_valid(ceremony, order) { panic("the chosen order keeps the precedence") }

  groups = order.map(group => ceremony.groups[group])
  offsets = spacing.offsets(groups, ceremony.spacing.gap)
  crowding = spacing.find_crowding(ceremony.spacing, groups, offsets)
  spots = parking.park(groups, ceremony.streets)
  pace = cues.column_pace(groups)
  timed = cues.schedule(groups, ceremony.streets, offsets, spots, pace)
  Plan { pace, crowding, is_best_order: choice.is_best, order, groups, offsets, spots, cues: timed }
}

spec fn is_ordered(ceremony: Ceremony, plan: Plan) -> Bool {
  precedence.keeps_precedence(ceremony, plan.order)
    and plan.groups == plan.order.map(group => ceremony.groups[group])
    and spacing.are_offsets(plan.groups, ceremony.spacing.gap, plan.offsets)
}

spec fn is_timed(ceremony: Ceremony, plan: Plan) -> Bool {
  plan.cues.size == plan.groups.size
    and cues.leave_front_first(plan.spots, plan.cues)
    and every place, cue in plan.cues {
      spot = plan.spots[place]
      meters_to_go = plan.offsets[place] - ceremony.streets[spot.street].junction
      plan.pace <= plan.groups[place].pace
        and cues.is_in_time(cue, plan.groups[place], spot, meters_to_go, plan.pace)
        and cues.is_well_paced(cue, plan.groups[place], spot, meters_to_go, plan.pace)
        and cues.is_late_enough(cue.leave, spot, meters_to_go, plan.pace)
        and (cues.has_whole_seconds(cue, plan.groups[place], spot)
          or (ceremony.spacing.gap * 60 < plan.pace
            and cues.is_close_behind_front(
              ceremony.streets, plan.offsets, plan.spots, plan.pace, place, cue.leave,
            )))
    }
}

pub fn Plan.length(self) -> Int {
  last = @groups.size - 1
  @offsets[last] + @groups[last].length
}

pub fn Plan.places(self) -> List<Size> { List.filled_by(@groups.size, place => Size(place)) }

// Returns the second in which a point this far behind the head crosses the start line.
pub fn Plan.time_to_pass(self, offset: Int) -> Int { offset * 60 / @pace }

// Returns the places of the groups in this street, from its junction back.
pub fn Plan.waiting_in(self, street: Size) -> List<Size> {
  @places().filter(place => @spots[place].street == street)
}
