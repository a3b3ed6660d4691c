// What the searches by simulated annealing share, for the order and for the streets.

// Returns how much cost a move may add. `progress` and `luck` are each from 0 to under 1.
pub fn tolerance(hottest: F64, progress: F64, luck: F64) -> F64 {
  temperature = hottest.pow(1.0 - progress)  // It cools to 1.
  -temperature * (1.0 - luck).ln()
}
