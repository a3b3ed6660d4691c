// All that a search for streets needs to know of a ceremony, once its order is settled.
import ../ceremony { Ceremony, Distance, Group, Street }
import ../limits
import ./parties { Parties }

pub data Assembly {
  wanted: Distance,     // between a band and nervous horses
  groups: List<Group>,  // in marching order
  streets: List<Street>,
  parties: Parties,
}

pub fn Assembly.new(ceremony: Ceremony, order: [Size]) -> Assembly {
  claim result.groups == ceremony.groups_in(order)
  claim result.streets == ceremony.streets

  groups = ceremony.groups_in(order)
  Assembly {
    wanted: ceremony.spacing.band_to_nervous_horses,
    parties: Parties.new(groups, ceremony.streets, limits.ties_by_place(ceremony, order)),
    groups,
    streets: ceremony.streets,
  }
}
