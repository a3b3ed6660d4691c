// What the marshal supplies: the groups, the household's rules and the side streets.
import json { Json }
import ./indexes { indexes_below }

// The upper bounds are far beyond any real ceremony. They keep the arithmetic exact.
pub type Length = Int where 1 <= it <= 1_000_000    // meters
pub type Distance = Int where 0 <= it <= 1_000_000  // meters
pub type Pace = Int where 1 <= it <= 1_000_000      // meters a minute
pub type Rank = Int where it >= 1                   // 1 is the most senior.

pub const seconds_per_day = 24 * 60 * 60
pub type SecondOfDay = Int where 0 <= it < seconds_per_day
pub type Slot = Int where 1 <= it < seconds_per_day  // seconds

pub type Name = Text
  where not it.is_blank(), "can't be blank", is_printable(it), "can't have control characters"

fn is_printable(text: Str) -> Bool { not text.chars.any(char => char.is_unsafe_to_print()) }

pub table Kind | has_horses: Bool {
  band         | false
  horses       | true
  carriage     | true
  walkers      | false
}

pub type Kinds = List<Kind> where not it.is_empty(), "can't be empty"
pub type Names = List<Name> where not it.is_empty(), "can't be empty"

pub data Group {
  name: Name,
  kind: Kind,
  length: Length,
  pace: Pace,
  rank: Rank? = none,  // A group with no rank may march anywhere that the rules allow.
  is_nervous: Bool = false,
  width: Length? = none,
  waits_in: Names? = none,  // the only streets where it may wait, spelled as they spell themselves
} where kind.has_horses or not is_nervous, "only horses and carriages can be nervous"

// The total length of the groups ahead of this place in a list.
pub spec fn meters_before(groups: [Group], place: Int) -> Int {
  groups[..place].sum(group => group.length)
}

// A side street, which meets the route `junction` meters before the start line.
pub data Street {
  name: Name,
  length: Length,
  junction: Distance,
  width: Length? = none,
  admits: Kinds? = none,  // the only kinds that may wait there
}

// Lists the streets from the start line back.
pub fn nearest_first(streets: [Street]) -> List<Size> {
  indexes_below(streets.size).sorted_by(street => streets[street].junction)
}

// One of the household's rules. The numbers are indexes into the ceremony's groups.
pub type Rule =
  | first(Size)
  | last(Size)
  | before(Size, Size)
  | directly_before(Size, Size)
  | wait_together(Size, Size)  // in the same street, whatever their places in the column

pub type Seniors = first | last

// Each is measured from the tail of one group to the head of a later one.
pub data Spacing {
  gap: Distance = 10,
  between_bands: Distance = 150,
  band_to_nervous_horses: Distance = 100,
}

pub data Ceremony {
  title: Name,
  start: SecondOfDay,  // when the head of the column crosses the start line
  slot: Slot? = none,  // how long after that its tail has to be across
  seniors: Seniors = :first,
  spacing: Spacing = Spacing {},
  groups: List<Group>,
  rules: List<Rule> = [],
  streets: List<Street>,
}

// `order` lists indexes into the groups, from the head of the column to its tail.
pub fn Ceremony.groups_in(self, order: [Size]) -> List<Group> { order.map(group => @groups[group]) }

pub fn with_calm_horses(groups: [Group]) -> List<Group> {
  groups.map(group => Group { ..group, is_nervous: false })
}

pub Group is Json { is_nervous as "nervous" }
pub Street is Json
pub Seniors is Json
pub Spacing is Json
