// Brings groups nearer the start line when there are too many choices to try.
import ../ceremony { nearest_first }
import ./assembly { Assembly }
import ./layout { Layout }

// Moves one party at a time to a street nearer the start line, for as long as that adds no cost.
pub fn improve(assembly: Assembly, edit assigned: List<Size>, steps_per_group: Int) {
  Assembly { groups, streets, parties, .. } = assembly
  var layout = Layout.new(assembly)
  for place, street in assigned { _ = layout.push(place, street) }

  choices = nearest_first(streets)
  budget = layout.work + steps_per_group * groups.size
  var is_moving = true
  while is_moving {
    is_moving = false
    for party in parties.all {
      from = layout.spots[party.members[0]].street
      for to in choices {
        if streets[to].junction >= streets[from].junction or layout.work >= budget { break }
        if not party.may_use[to] or layout.rooms[to] < party.length { continue }

        cost_before = layout.cost_around(from, to, party.members)
        layout.exchange(from, to, party.members)
        if layout.cost_around(from, to, party.members) <= cost_before {
          is_moving = true
          break
        }

        layout.exchange(from, to, party.members)
      }
    }
  }

  assigned = layout.assigned()
}
