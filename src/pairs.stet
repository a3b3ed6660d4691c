// Pairs of groups that are too close together, whether in the column or in the streets.
import ./ceremony { Distance, Group }

pub fn is_frightening(a: Group, b: Group) -> Bool {
  (a.kind == :band and b.is_nervous) or (a.is_nervous and b.kind == :band)
}

// Two groups that are closer than they should be, by their places in the column.
pub data Crowding { ahead: Size, behind: Size, distance: Int, wanted: Distance }

pub spec fn has_no_repeats(found: [Crowding]) -> Bool {
  every later in 0..found.size {
    every earlier in 0..later {
      found[earlier].ahead != found[later].ahead or found[earlier].behind != found[later].behind
    }
  }
}

// A pair costs the square of the meters that it lacks, so two small shortfalls are better than one
// large one.
pub fn cost(wanted: Distance, distance: Int) -> Int {
  lacking = max(wanted - distance, 0)
  lacking * lacking
}
