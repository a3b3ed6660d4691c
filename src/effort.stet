// How hard every search tries. They count steps and not time, so that results repeat, and a change
// to any of these numbers can change a plan. A function that runs one search is given its steps,
// and one that decides which searches to run is given the whole Effort.

// Tests give less, so that a small ceremony runs out of steps as a large one does.
pub data Effort {
  // For trying every order, this is about a tenth of a second's work.
  ordering_steps: Int = 30_000_000,

  // For annealing the order. Putting the horses first adds at most 40% to finding the compromise.
  compromise_steps_per_block: Int = 1_000_000,
  horse_steps_per_block: Int = 250_000,
  band_steps_per_block: Int = 150_000,

  // In the search for room, each is a second or two's work, and trading makes up to four attempts.
  packing_steps: Int = 200_000_000,
  trades: Int = 50_000_000,

  // Trying a street for a group costs a step for every group in the column. Ten groups in four
  // streets take at most 4 + 4^2 + … + 4^10 = 1,398,100 tries, so they're always searched in full.
  by_group_steps: Int = 14_000_000,

  // The jubilee in seven streets is counted at 803,000,000, whatever its lengths and junctions.
  by_street_steps: Int = 1_000_000_000,

  // For annealing the streets, and for moving parties nearer, when the exact searches can't finish.
  safer_steps_per_group: Int = 150_000,
  nearer_steps_per_group: Int = 50_000,
}

pub const full_effort = Effort {}

// Limits often send the exhaustive search for room astray where jostling takes a moment, so it only
// gets a short try at first. Ten groups in four streets need under 4,000,000 steps.
pub fn Effort.first_packing_steps(self) -> Int { @packing_steps / 20 }

// Searching a jam's streets by themselves is only a shortcut to a refusal, between jostling and the
// full search. With a quarter of the steps that each of those gets, it adds little when it fails.
pub fn Effort.jam_steps(self) -> Int { @packing_steps / 4 }
