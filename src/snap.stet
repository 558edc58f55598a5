// Rounds a drag to whole steps.

import ./geometry { Vec3 }
import ./options { Fraction, Positive }

// Steps such as 0.05 aren't exact, so one that lands this near to a limit or to 0 counts as on it.
const slack = 1e-12

// Anything within this many steps of halfway is a tie. Otherwise rounding, in the camera's axes or
// in a step such as 0.1, would decide which way one goes.
const tie_width = 1e-9

// Returns how many steps this is. A tie comes to exactly a half, which `round` takes away from 0.
pub fn in_steps(amount: F64, step: Positive) -> F64 {
  claim if (amount / step).abs() <= 1e30 { (result - amount / step).abs() <= 1.000001e-9 }

  steps = amount / step
  halfway = steps.floor() + 0.5
  if steps.is_near(halfway, tie_width) { halfway } else { steps }
}

// Returns the choice that's nearest to a goal from `in_steps`, or in a tie, the farthest from 0.
pub fn nearest_of(choices: [Vec3], goal: Vec3) -> Vec3? {
  claim if result is some(best) {
    any choice in choices { identical(choice, best) }
  }

  least = try choices.map(choice => (choice - goal).length_squared()).min()

  // Going past halfway between two neighbors parts their squared distances by twice as much.
  tied = choices.filter(choice => (choice - goal).length_squared() <= least + 2.0 * tie_width)
  tied.max_by(choice => choice.length_squared())
}

// Returns the nearest multiple of the step, if there's one. A tie goes away from 0, so that both
// directions feel the same.
pub fn to_step(amount: F64, step: Positive?) -> F64 {
  claim if amount == 0.0 { result == 0.0 }
  claim if step is some(size) and 0.001 <= size <= 360.0 and amount.abs() <= 1e22 {
    is_rounded(amount, result, size)
  }

  size = step else return amount
  steps = in_steps(amount, size)
  proof rounds_near(amount, size, steps)
  steps.round() * size
}

// Returns how far it is from `start` to the line that's this many steps from 0. That's 0 if only
// rounding parts them, as it does 0.3 from three steps of 0.1, so what's on the grid is left alone.
pub fn gap_to_line(start: F64, count: F64, step: Positive) -> F64 {
  claim if is_whole(count) { lands_on_line(start, result, step) }

  line = count * step
  rounding = max(slack * min(step, 1.0), 1e-15 * start.abs())
  if (line - start).abs() <= rounding { 0.0 } else { line - start }
}

// Returns the nearest factor that's a whole number of steps from 1, is over 0, and isn't under
// `least`.
pub fn to_factor(factor: F64, step: Positive?, least: Fraction) -> F64 {
  size = step else return max(factor, least)
  lowest = max(least - slack, slack)
  last_step = 1.0 - ((1.0 - lowest) / size).floor() * size

  // Rounding can leave the last step a hair under `least`.
  max(1.0 + to_step(factor - 1.0, size), max(last_step, least))
}

// Going this far from `start` ends within 1e-8 of a whole multiple of the step, if neither is over
// a million.
pub spec fn lands_on_line(start: F64, distance: F64, step: Positive) -> Bool {
  opaque

  not (start.abs() <= 1e6 and distance.abs() <= 1e6) or any count: F64 {
    count == count.floor() and (start + distance - count * step).abs() <= 1e-8
  }
}

// This is what rounding gives, so it covers a NaN or an infinity.
pub spec fn is_whole(count: F64) -> Bool { count == count.floor() or not count.is_finite() }

// It's half a step from the amount at most, give or take the width of a tie and rounding.
pub spec fn is_rounded(amount: F64, snapped: F64, size: F64) -> Bool {
  (snapped - amount).abs() <= size * (0.5 + 1e-9) + 1e-9 + amount.abs() * 1e-14
}

proof fn rounds_near(amount: F64, size: F64, steps: F64) {
  claim if 0.001 <= size <= 360.0
      and amount.abs() <= 1e22
      and (steps - amount / size).abs() <= 1.000001e-9 {
    is_rounded(amount, steps.round() * size, size)
  }
}
