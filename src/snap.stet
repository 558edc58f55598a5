// Rounds a drag to whole steps. They count from the grab and not from the origin, since otherwise
// grabbing an object that's off the grid would move it.

import ./options { Positive }

// Returns the nearest multiple of the step, if there's one. A half goes away from 0, so that both
// directions feel the same.
pub fn to_step(amount: F64, step: Positive?) -> F64 {
  size = step else return amount
  (amount / size).round() * size
}
