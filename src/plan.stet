// Makes the whole plan for a ceremony.
import ./ceremony { Ceremony, Group }
import ./ordering
import ./parking { Spot }
import ./precedence
import ./spacing { Crowding }

// The lists from `order` on have one item for each place in the column, from head to tail.
pub data Plan {
  crowding: List<Crowding>,
  is_best_order: Bool,
  order: List<Size>,  // indexes into the ceremony's groups
  groups: List<Group>,
  offsets: List<Int>,  // meters behind the head of the column
  spots: List<Spot>,
}

pub fn make(ceremony: Ceremony) -> Plan {
  claim if succeeds {
    precedence.keeps_precedence(ceremony, result.order)
      and result.groups == result.order.map(group => ceremony.groups[group])
      and spacing.are_offsets(result.groups, ceremony.spacing.gap, result.offsets)
      and spacing.lists_all_crowding(
        ceremony.spacing, result.groups, result.offsets, result.crowding,
      )
  }

  claim if succeeds {
    parking.is_parked(result.groups, ceremony.streets, result.spots)
  }

  choice = ordering.choose(ceremony)
  order = choice.order
  if not precedence.is_valid(ceremony, order) { panic("the chosen order keeps the precedence") }

  groups = order.map(group => ceremony.groups[group])
  offsets = spacing.offsets(groups, ceremony.spacing.gap)
  crowding = spacing.find_crowding(ceremony.spacing, groups, offsets)
  spots = parking.park(groups, ceremony.streets)
  Plan { crowding, is_best_order: choice.is_best, order, groups, offsets, spots }
}

pub fn Plan.length(self) -> Int {
  last = @groups.size - 1
  @offsets[last] + @groups[last].length
}
