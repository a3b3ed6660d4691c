// How hard the searches for streets try. They count steps and not time, so that results repeat.

// Tests give less, so that a small ceremony runs out of steps as a large one does.
pub data Effort {
  // In the search for room, each is a second or two's work, and trading makes up to four attempts.
  packing_steps: Int = 200_000_000,
  trades: Int = 50_000_000,

  // Trying a street for a group costs a step for every group in the column. Ten groups in four
  // streets take at most 4 + 4^2 + … + 4^10 = 1,398,100 tries, so they're always searched in full.
  reparking_steps: Int = 14_000_000,
  shunting_steps: Int = 150_000,  // for each group

  // The jubilee in seven streets is counted at 803,000,000, whatever its lengths and junctions.
  dealing_steps: Int = 1_000_000_000,
}

pub const full_effort = Effort {}
