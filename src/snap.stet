// Rounds a drag to whole steps, or to the grid.

import vectors { Axis, vec3 }

import ./geometry { Vec3 }
import ./handle { Grip }
import ./options { Fraction, Positive }

// Anything within this many steps of halfway is a tie. Otherwise rounding, in the camera's axes or
// in a step such as 0.1, would decide which way one goes.
const tie_width = 1e-9

// Steps such as 0.05 aren't exact, so a factor that lands this near to its limit, or to 0, counts
// as on it.
const factor_slack = 1e-12

// Nor are the grid's lines, so a place that's within this share of a step from one counts as on it.
const line_slack = 1e-12

// Far from the origin, rounding is more than that. This share of a number covers its last few bits.
const last_bits = 1e-15

// Returns how many steps this is. A tie comes to exactly a half, which `round` takes away from 0.
fn in_steps(amount: F64, step: Positive) -> F64 {
  claim if amount == 0.0 { result == 0.0 }
  claim if (amount / step).abs() <= 1e30 { is_within_a_tie(result, amount / step) }

  steps = amount / step
  halfway = steps.floor() + 0.5
  if steps.is_near(halfway, tie_width) { halfway } else { steps }
}

// Returns the nearest multiple of the step, if there's one. A tie goes away from 0, so that both
// directions feel the same.
pub fn to_step(amount: F64, step: Positive?) -> F64 {
  claim if amount == 0.0 { result == 0.0 }
  claim if step is some(size) and 0.001 <= size <= 360.0 and amount.abs() <= 1e22 {
    is_rounded(amount, result, size)
  }

  size = step else return amount
  steps = in_steps(amount, size)
  proof rounds_near(amount, size, steps)
  steps.round() * size
}

// Returns the nearest factor that's a whole number of steps from 1, is over 0, and isn't under
// `least`.
pub fn to_factor(factor: F64, step: Positive?, least: Fraction) -> F64 {
  size = step else return max(factor, least)
  lowest = max(least - factor_slack, factor_slack)
  last_step = 1.0 - ((1.0 - lowest) / size).floor() * size

  // Rounding can leave the last step a hair under `least`.
  max(1.0 + to_step(factor - 1.0, size), max(last_step, least))
}

// Where a move may stop, which is at whole steps from the grab or on the grid's lines. `start` is
// where the handles' center is on the grid at the grab, and is none if steps count from the grab.
pub type Stops { step: Positive, start: Vec3? }

pub fn Stops.from_grab(step: Positive) -> Stops { Stops { step, start: none } }

// The move has to be along the world's axes. Along one that the grip doesn't move, the center
// counts as being at 0, where it's on a line and stays there.
pub fn Stops.on_grid(step: Positive, center: Vec3, grip: Grip) -> Stops {
  Stops { step, start: part_moved(grip, center) }
}

fn part_moved(grip: Grip, place: Vec3) -> Vec3 {
  vec3(
    if moves(grip, 0) { place.x } else { 0.0 },
    if moves(grip, 1) { place.y } else { 0.0 },
    if moves(grip, 2) { place.z } else { 0.0 },
  )
}

fn moves(grip: Grip, axis: Axis) -> Bool {
  match grip {
    :line(along) => axis == along
    :plane(left_out) => axis != left_out
    :center => true
    :ring(_) | :outer_ring => panic("a ring doesn't slide")
  }
}

// Returns the move to the stop that's nearest to where a smooth move ends. If that isn't allowed,
// it's to the nearest that is, of those within a step along each axis. Staying put always is.
pub fn Stops.nearest_to(self, smooth: Vec3, is_allowed: fn(Vec3) -> Bool) -> Vec3? {
  claim if @start is some(start) and result is some(by) { lands_on_grid(start, :center, by, @step) }
  claim if @start is none and smooth == Vec3.zero() { result is some(by) and by == Vec3.zero() }

  place = if @start is some(start) { start + smooth } else { smooth }
  goal = place.map(amount => in_steps(amount, @step))
  counts = goal.map(F64.round)
  prove if @start is none and smooth == Vec3.zero() { goal == Vec3.zero() }
  prove if goal == Vec3.zero() { counts == Vec3.zero() }
  prove are_whole(counts)
  nearest = @move_to(counts)
  if nearest == Vec3.zero() or is_allowed(nearest) { return nearest }

  allowed = corners_around(goal).filter(corner => is_allowed(@move_to(corner)))
  @move_to(try nearest_of(allowed, goal))
}

// Returns the move to the stop that's this many steps from where they're counted.
fn Stops.move_to(self, counts: Vec3) -> Vec3 {
  claim if @start is some(start) and are_whole(counts) {
    lands_on_grid(start, :center, result, @step)
  }

  claim if @start is none and counts == Vec3.zero() { result == Vec3.zero() }

  start = @start else return counts * @step
  vec3(
    gap_to_line(start.x, counts.x, @step),
    gap_to_line(start.y, counts.y, @step),
    gap_to_line(start.z, counts.z, @step),
  )
}

// Returns how far it is from `start` to the line that's this many steps from 0. That's 0 if only
// rounding parts them, as it does 0.3 from three steps of 0.1, so what's on the grid is left alone.
fn gap_to_line(start: F64, count: F64, step: Positive) -> F64 {
  claim if is_whole(count) { lands_on_line(start, result, step) }

  // The slack shrinks with the step, or it could swallow a whole tiny one. It doesn't grow past a
  // step of 1, or a huge step could leave the center well off its line.
  rounding = max(line_slack * min(step, 1.0), last_bits * start.abs())
  line = count * step
  if (line - start).abs() <= rounding { 0.0 } else { line - start }
}

// Lists the whole counts of steps around a place that's given in steps. One of them is at least as
// far from the camera as it is.
fn corners_around(place: Vec3) -> List<Vec3> {
  claim every corner in result { are_whole(corner) }

  (low, high) = (place.map(F64.floor), place.map(F64.ceil))
  List.filled_by(8, at => {
    vec3([low.x, high.x][at % 2], [low.y, high.y][at / 2 % 2], [low.z, high.z][at / 4])
  })
}

// Returns the choice that's nearest to a goal from `in_steps`, or in a tie, the farthest from 0.
fn nearest_of(choices: [Vec3], goal: Vec3) -> Vec3? {
  claim if result is some(best) {
    any choice in choices { identical(choice, best) }
  }

  least = try choices.map(choice => (choice - goal).length_squared()).min()

  // Going past halfway between two neighbors parts their squared distances by twice as much.
  tied = choices.filter(choice => (choice - goal).length_squared() <= least + 2.0 * tie_width)
  tied.max_by(choice => choice.length_squared())
}

// A move from `start` ends on a line along each axis that the grip moves.
pub spec fn lands_on_grid(start: Vec3, grip: Grip, by: Vec3, step: Positive) -> Bool {
  (grip is :line(1 | 2) | :plane(0) or lands_on_line(start.x, by.x, step))
    and (grip is :line(0 | 2) | :plane(1) or lands_on_line(start.y, by.y, step))
    and (grip is :line(0 | 1) | :plane(2) or lands_on_line(start.z, by.z, step))
}

// Going this far from `start` ends within 1e-8 of a whole multiple of the step, if neither is over
// a million.
spec fn lands_on_line(start: F64, distance: F64, step: Positive) -> Bool {
  opaque

  not (start.abs() <= 1e6 and distance.abs() <= 1e6) or any count: F64 {
    count == count.floor() and (start + distance - count * step).abs() <= 1e-8
  }
}

// This is what rounding gives, so it covers a NaN or an infinity.
spec fn is_whole(count: F64) -> Bool { count == count.floor() or not count.is_finite() }

spec fn are_whole(counts: Vec3) -> Bool {
  is_whole(counts.x) and is_whole(counts.y) and is_whole(counts.z)
}

// The bound is `tie_width` and a hair for rounding. Here and in `is_rounded` it's written out,
// since README.md promises a billionth of a step, and a wider `tie_width` should fail the proofs.
spec fn is_within_a_tie(steps: F64, exact: F64) -> Bool { (steps - exact).abs() <= 1.000001e-9 }

// It's half a step from the amount at most. The first 1e-9 is `tie_width`, and the rest is
// rounding.
pub spec fn is_rounded(amount: F64, snapped: F64, size: F64) -> Bool {
  (snapped - amount).abs() <= size * (0.5 + 1e-9) + 1e-9 + amount.abs() * 1e-14
}

proof fn rounds_near(amount: F64, size: F64, steps: F64) {
  claim if 0.001 <= size <= 360.0
      and amount.abs() <= 1e22
      and is_within_a_tie(steps, amount / size) {
    is_rounded(amount, steps.round() * size, size)
  }
}
