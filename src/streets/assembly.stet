// All that a search for streets needs to know of a ceremony, once its order is settled.
import ../ceremony { Ceremony, Distance, Group, Street }
import ../limits
import ./parties { Parties }

pub data Assembly {
  wanted: Distance,     // between a band and nervous horses
  groups: List<Group>,  // in marching order
  streets: List<Street>,
  parties: Parties,
}

// `order` lists indexes into the ceremony's groups, from the head of the column to its tail.
pub fn Assembly.new(ceremony: Ceremony, order: [Size]) -> Assembly {
  groups = order.map(group => ceremony.groups[group])
  Assembly {
    wanted: ceremony.spacing.band_to_nervous_horses,
    parties: Parties.new(groups, ceremony.streets, limits.ties_by_place(ceremony, order)),
    groups,
    streets: ceremony.streets,
  }
}
