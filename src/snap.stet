// Rounds a drag to whole steps.

import ./options { Fraction, Positive }

// Steps such as 0.05 aren't exact, so one that lands this near to a limit or to 0 counts as on it.
const slack = 1e-12

// Returns the nearest multiple of the step, if there's one. A half goes away from 0, so that both
// directions feel the same.
pub fn to_step(amount: F64, step: Positive?) -> F64 {
  claim if amount == 0.0 { result == 0.0 }
  claim if step is some(size) and 0.001 <= size <= 360.0 and amount.abs() <= 1e22 {
    (result - amount).abs() <= size / 2.0 + 1e-9 + amount.abs() * 1e-14
  }

  size = step else return amount
  (amount / size).round() * size
}

// Returns how far it is from `start` to the line that's this many steps from 0. That's 0 if only
// rounding parts them, as it does 0.3 from three steps of 0.1, so what's on the grid is left alone.
pub fn gap_to_line(start: F64, count: F64, step: Positive) -> F64 {
  claim if is_whole(count) { lands_on_line(start, result, step) }

  line = count * step
  rounding = max(slack * min(step, 1.0), 1e-15 * start.abs())
  if (line - start).abs() <= rounding { 0.0 } else { line - start }
}

// Returns the nearest factor that's a whole number of steps from 1, is over 0, and isn't under
// `least`.
pub fn to_factor(factor: F64, step: Positive?, least: Fraction) -> F64 {
  size = step else return max(factor, least)
  lowest = max(least - slack, slack)
  last_step = 1.0 - ((1.0 - lowest) / size).floor() * size

  // Rounding can leave the last step a hair under `least`.
  max(1.0 + to_step(factor - 1.0, size), max(last_step, least))
}

// Going this far from `start` ends within 1e-8 of a whole multiple of the step, if neither is over
// a million.
pub spec fn lands_on_line(start: F64, distance: F64, step: Positive) -> Bool {
  opaque

  not (start.abs() <= 1e6 and distance.abs() <= 1e6) or any count: F64 {
    count == count.floor() and (start + distance - count * step).abs() <= 1e-8
  }
}

// This is what rounding gives, so it covers a NaN or an infinity.
pub spec fn is_whole(count: F64) -> Bool { count == count.floor() or not count.is_finite() }
