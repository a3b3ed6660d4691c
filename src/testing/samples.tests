// Small ceremonies for the other tests, built by hand or generated.
import ../ceremony { Ceremony, Group, Kind, Rule, Seniors, Street }
import ../effort { full_effort }
import ../indexes { indexes_below }
import ../ordering { Choice }
import ../parking { Spot }
import ../streets/assembly { Assembly }
import ../streets/street_choice

pub fn walkers(name: Str, length: Int = 10, rank: Int? = none, pace: Int = 60) -> Group {
  Group { name, kind: :walkers, length, pace, rank }
}

pub fn band(name: Str, length: Int = 10, rank: Int? = none) -> Group {
  Group { ..walkers(name, length, rank), kind: :band }
}

pub fn nervous_horses(name: Str, length: Int = 10, rank: Int? = none) -> Group {
  Group { ..walkers(name, length, rank), kind: :horses, is_nervous: true }
}

pub fn street(name: Str, length: Int, junction: Int = 0) -> Street {
  Street { name, length, junction }
}

pub fn lengths_of(groups: [Group]) -> List<Int> { groups.map(group => Int(group.length)) }

pub fn rooms_of(streets: [Street]) -> List<Int> { streets.map(each => Int(each.length)) }

pub fn ceremony_of(groups: [Group], rules: [Rule] = []) -> Ceremony {
  Ceremony {
    title: "Test",
    start: 36_000,
    groups: copy groups,
    rules: copy rules,
    streets: [street("Mall", 1_000_000)],
  }
}

// The groups march as they're listed.
pub fn assembly_of(ceremony: Ceremony) -> Assembly {
  Assembly.new(ceremony, indexes_below(ceremony.groups.size))
}

// Returns the first choice of streets, for groups that march as they're listed.
pub fn first_spots(ceremony: Ceremony) -> List<Spot> {
  listed = indexes_below(ceremony.groups.size)
  choice = Choice { order: listed, is_best: false, compromise: listed }
  street_choice.park(ceremony, choice, assembly_of(ceremony), full_effort)
}

pub fn park_untied(groups: [Group], streets: [Street]) -> List<Spot> {
  first_spots(Ceremony { ..ceremony_of(groups), streets: copy streets })
}

// Generated ceremonies use few values, so that ties and clashes are common.
pub type Small = Int where 0 <= it <= 5
pub data DrawnGroup { kind: Kind, size: Small, speed: Small, rank: Small?, is_nervous: Bool }
pub type DrawnGroups = List<DrawnGroup> where 1 <= it.size <= 6

pub type DrawnRule =
  | first(Small)
  | last(Small)
  | before(Small, Small)
  | directly_before(Small, Small)

pub type DrawnRules = List<DrawnRule> where it.size <= 4
pub data Drawn { groups: DrawnGroups, rules: DrawnRules, seniors: Seniors }

pub fn Drawn.ceremony(self) -> Ceremony {
  var groups = List<Group>()
  for at, drawn in @groups {
    groups.push(Group {
      name: "G{at}",
      kind: drawn.kind,
      length: 5 + 17 * drawn.size,
      pace: 37 + 29 * drawn.speed,
      rank: drawn.rank.map(rank => 1 + rank % 3),
      is_nervous: drawn.is_nervous and drawn.kind.has_horses,
    })
  }

  count = groups.size
  var rules = List<Rule>()
  for rule in @rules {
    match rule {
      :first(a) => rules.push(:first(a % count))
      :last(a) => rules.push(:last(a % count))
      :before(a, b) => if a % count != b % count { rules.push(:before(a % count, b % count)) }
      :directly_before(a, b) => if a % count != b % count {
        rules.push(:directly_before(a % count, b % count))
      }
    }
  }

  Ceremony { ..ceremony_of(groups, rules), seniors: @seniors }
}
