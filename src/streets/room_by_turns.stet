// Finds room the quick way, and in streets that suit the marshal: near the start line, and with
// bands apart from nervous horses.
import ../ceremony { nearest_first }
import ./assembly { Assembly }
import ./occupancy { Occupancy }

// `turns` lists the groups' places. At the first turn that one of its groups gets, each party takes
// the street nearest the start line that allows it and has room. It passes over one where a band
// and nervous horses would wait together, if it can. Returns each group's street, or none if one
// doesn't fit.
pub fn fill(assembly: Assembly, turns: [Size]) -> List<Size>? {
  require turns.size == assembly.groups.size

  Assembly { groups, streets, parties, .. } = assembly
  choices = nearest_first(streets)
  var occupancies = streets.map(street => Occupancy { room: street.length })
  var homes = List.filled(parties.all.size, Size(0))
  for index in Set.of(turns.map(place => parties.indexes[place])) {
    party = parties.all[index]
    open =
      choices.filter(street => party.may_use[street] and occupancies[street].room >= party.length)
    street = try open.min_by(
      street => occupancies[street].plus_party(groups, party).clashes()
        - occupancies[street].clashes()
    )
    occupancies[street] = occupancies[street].plus_party(groups, party)
    homes[index] = street
  }

  parties.spread(homes)
}
