// Makes the whole plan for a ceremony.
import ./ceremony { Ceremony, Distance, Group, Pace, meters_before }
import ./cues { Cue }
import ./effort { Effort, full_effort }
import ./indexes { indexes_below }
import ./limits
import ./misfits
import ./ordering
import ./pacing
import ./pairs { Crowding }
import ./parking { Spot }
import ./precedence
import ./spacing
import ./streets/street_choice { Parked }
import ./waiting

// The lists from `order` on have one item for each place in the column, from head to tail.
pub data Plan {
  pace: Pace,                // the column's
  crowding: List<Crowding>,  // in the column
  street_crowding: List<Crowding>,
  is_best_order: Bool,
  has_safest_streets: Bool,
  order: List<Size>,  // indexes into the ceremony's groups
  groups: List<Group>,
  offsets: List<Int>,  // meters behind the head of the column
  spots: List<Spot>,
  cues: List<Cue>,
}

pub fn make(ceremony: Ceremony, effort: Effort = full_effort) -> Plan {
  claim if succeeds { is_sound(ceremony, result) }

  choice = ordering.choose(ceremony, effort)
  order = choice.order
  if not precedence.is_valid(ceremony, order) { panic("the chosen order keeps the precedence") }

  groups = ceremony.groups_in(order)
  offsets = spacing.offsets(groups, ceremony.spacing.gap)

  // These come before the search for room, which could give up on a ceremony that has no plan.
  parking.check_lengths(groups, ceremony.streets)
  if limits.are_given(ceremony) { misfits.check(ceremony) }
  pace = pacing.choose(ceremony.groups, spacing.length(groups, offsets), ceremony.slot)

  Parked { spots, is_safest } = street_choice.choose(ceremony, choice, effort)
  proof leaves_room_to_fall_back(groups, ceremony.spacing.gap, offsets, spots)

  wanted = ceremony.spacing.band_to_nervous_horses
  plan = Plan {
    pace,
    crowding: spacing.find_crowding(ceremony.spacing, groups, offsets),
    street_crowding: waiting.find_crowding(wanted, groups, ceremony.streets, spots),
    is_best_order: choice.is_best,
    has_safest_streets: is_safest,
    cues: cues.schedule(groups, ceremony.streets, offsets, spots, pace),
    order,
    groups,
    offsets,
    spots,
  }

  // Taken in one piece, the proof is too long for the search to find reliably.
  prove is_ordered(ceremony, plan)
  prove is_timed(ceremony, plan)
  prove is_warned(ceremony, plan)
  plan
}

// A group has at least the gap to fall back, between its street and the column.
proof fn leaves_room_to_fall_back(groups: [Group], gap: Distance, offsets: [Int], spots: [Spot]) {
  require spots.size == groups.size and parking.is_closed_up(groups, spots)
  require spacing.are_offsets(groups, gap, offsets)
  claim every behind in 0..groups.size {
    every ahead in 0..behind {
      if spots[ahead].street == spots[behind].street {
        spots[behind].depth - spots[ahead].depth + gap <= offsets[behind] - offsets[ahead]
      }
    }
  }
}

// All that's proved of a plan. Nothing may be printed from a plan that isn't sound.
pub spec fn is_sound(ceremony: Ceremony, plan: Plan) -> Bool {
  is_ordered(ceremony, plan)
    and parking.is_parked(plan.groups, ceremony.streets, plan.spots)
    and parking.is_nose_to_tail(plan.groups, plan.spots)
    and parking.overfills_no_street(plan.groups, ceremony.streets, plan.spots)
    and limits.keeps_limits(ceremony, plan.order, plan.spots.map(spot => spot.street))
    and is_timed(ceremony, plan)
    and is_warned(ceremony, plan)
}

spec fn is_ordered(ceremony: Ceremony, plan: Plan) -> Bool {
  precedence.keeps_precedence(ceremony, plan.order)
    and plan.groups == plan.order.map(group => ceremony.groups[group])
    and spacing.are_offsets(plan.groups, ceremony.spacing.gap, plan.offsets)
}

spec fn is_timed(ceremony: Ceremony, plan: Plan) -> Bool {
  plan.cues.size == plan.groups.size
    and is_paced(ceremony, plan)
    and cues.leave_front_first(plan.spots, plan.cues)
    and every place, cue in plan.cues {
      spot = plan.spots[place]
      meters_to_go = plan.offsets[place] - ceremony.streets[spot.street].junction
      plan.pace <= plan.groups[place].pace
        and cues.is_in_time(cue, plan.groups[place], spot, meters_to_go, plan.pace)
        and cues.is_well_paced(cue, plan.groups[place], spot, meters_to_go, plan.pace)
        and cues.is_late_enough(cue.leave, spot, meters_to_go, plan.pace)
        and (cues.has_whole_seconds(cue, plan.groups[place], spot)
          or (ceremony.spacing.gap * 60 < plan.pace
            and cues.is_close_behind_front(
              ceremony.streets, plan.offsets, plan.spots, plan.pace, place, cue.leave,
            )))
    }
}

spec fn is_paced(ceremony: Ceremony, plan: Plan) -> Bool {
  slot = ceremony.slot else return any group in plan.groups { plan.pace == group.pace }
  count = plan.groups.size
  length = meters_before(plan.groups, count) + (count - 1) * ceremony.spacing.gap
  pacing.is_lowest_in_time(plan.pace, length, slot)
}

spec fn is_warned(ceremony: Ceremony, plan: Plan) -> Bool {
  wanted = ceremony.spacing
  spacing.lists_all_crowding(wanted, plan.groups, plan.offsets, plan.crowding)
    and spacing.lists_only_crowding(wanted, plan.groups, plan.offsets, plan.crowding)
    and waiting.lists_crowding(
      wanted.band_to_nervous_horses, plan.groups, ceremony.streets, plan.spots,
      plan.street_crowding,
    )
}

pub fn Plan.length(self) -> Int { spacing.length(@groups, @offsets) }

pub fn Plan.places(self) -> List<Size> { indexes_below(@groups.size) }

// Returns the second in which a point this far behind the head crosses the start line.
pub fn Plan.time_to_pass(self, offset: Int) -> Int {
  claim cues.is_second_of(result, offset, @pace)

  cues.passing_time(offset, @pace)
}

// Returns the places of the groups in this street, from its junction back.
pub fn Plan.waiting_in(self, street: Size) -> List<Size> {
  claim every place in result { place < @groups.size and @spots[place].street == street }
  claim every place in 0..@groups.size {
    if @spots[place].street == street { result.has(place) }
  }

  claim every later in 0..result.size {
    every earlier in 0..later { result[earlier] < result[later] }
  }

  @places().filter(place => @spots[place].street == street)
}

// Returns the place of the group at whose tail this one waits, or none if it waits at the junction.
pub fn Plan.waits_behind(self, place: Size) -> Size? {
  proved require place < @groups.size and @spots.size == @groups.size
  proved require every spot in @spots { spot.depth >= 0 }
  proved require parking.is_in_single_file(@groups, @spots)
    and parking.is_nose_to_tail(@groups, @spots)
  claim match result {
    none => @spots[place].depth == 0
    some(ahead) => ahead < place
      and @spots[ahead].street == @spots[place].street
      and @spots[ahead].depth + @groups[ahead].length == @spots[place].depth
  }

  street = @spots[place].street
  @spots[..place].find_last_where(spot => spot.street == street)
}

// Returns every place once, in the order that the marshal calls them. A group is never called
// before one that waits ahead of it, even if they leave in the same second.
pub fn Plan.calling_order(self) -> List<Size> {
  proved require @spots.size == @groups.size
    and @cues.size == @groups.size
    and cues.leave_front_first(@spots, @cues)
  claim result.size == @groups.size and every place in 0..@groups.size { result.has(place) }
  claim every later in 0..result.size {
    every earlier in 0..later {
      (first, second) = (result[earlier], result[later])
      @cues[first].leave <= @cues[second].leave
        and if @spots[first].street == @spots[second].street { first < second }
    }
  }

  @places().sorted_by(place => @cues[place].leave)
}
