import random

expect to_step(0.37, none) == 0.37
expect to_step(0.37, 0.25) == 0.25 and to_step(0.38, 0.25) == 0.5
expect to_step(0.125, 0.25) == 0.25 and to_step(-0.125, 0.25) == -0.25

expect to_factor(1.1, 0.3, 0.01) == 1.0 and to_factor(-5.0, 2.0, 0.01) == 1.0
expect to_factor(-5.0, 0.1, 0.01).is_near(0.1, 1e-12)
expect to_factor(-5.0, 0.25, 1e-30) == 0.25

// Tries each step in turn. The step and the limit are counts of parts, so nothing is rounded.
fn nearest_allowed(factor: F64, step: Int, least: Int, parts: Int) -> F64 {
  steps = List.filled_by(2 * parts + 1, at => parts + (at - parts) * step)
  allowed = steps.filter(count => count >= least and count > 0)
  allowed.map(count => F64(count) / F64(parts)).min_by(other => (other - factor).abs())
    else panic("1 is allowed")
}

test "with round numbers, a factor snaps to the nearest step that's over 0 and not under the least" (
  seed: u32,
) {
  var rng = random.new(seed)
  for _ in 0..50 {
    parts = [10, 100, 1000, 1 + rng.below(100)][rng.below(4)]
    step = 1 + rng.below(if rng.below(2) == 0 { 5 } else { 2 * parts })

    // A count of 0 stands for a limit that's too small to matter.
    least = if rng.below(4) == 0 { 0 } else { 1 + rng.below(parts) }
    limit = max(F64(least) / F64(parts), 1e-6.pow(1.0 + 49.0 * rng.float()))
    factor = 3.0 * rng.float() - 1.0
    snapped = to_factor(factor, Positive(F64(step) / F64(parts)), Fraction(limit))
    expect snapped >= limit and snapped.is_near(nearest_allowed(factor, step, least, parts), 1e-12)
  }
}
