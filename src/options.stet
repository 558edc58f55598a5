// The settings that a caller may change at any time.

import ./handle { Tool }
import ./pivot { Pivot }

pub type Positive = F64 where it > 0.0 and it.is_finite()
pub type NotNegative = F64 where it >= 0.0 and it.is_finite()

// A drag is measured against the handle's length, so that has to make sense on a screen.
pub type HandleSize = F64 where 1.0 <= it <= 1e6

// Under 1 degree, a pixel could fling an object. Past 35, some views would have no plane left.
pub type WithdrawAngle = F64 where 1.0 <= it <= 35.0

pub type Fraction = F64 where 0.0 < it <= 1.0
pub type Reach = F64 where it > 1.0 and it.is_finite()

// Whether the handles follow the world's axes, or those of the last selected object that has no
// selected ancestor. With `local` and the pivot `each`, every object turns and scales on its own
// axes.
pub type Axes = world | local

// The step that each tool snaps to, or none for a smooth drag. `move` is in world units,
// `rotate` is in degrees, and `scale` is a share of the size at the grab. Placing uses `move`.
pub data Snap {
  move: Positive? = none,
  rotate: Positive? = none,
  scale: Positive? = none,
  // Whether steps of `move` count from the world's origin, and not from the grab, so that the
  // handles' center lands on their multiples. It makes no difference with local axes.
  grid: Bool = false,
}

pub data Options {
  tool: Tool = :move,
  axes: Axes = :world,
  // This is the one setting that a drag in progress follows, so it can be tied to a modifier key.
  snap: Snap = Snap {},
  // The length in pixels of an arrow that's seen from the side, however far away it is.
  // Perspective stretches it toward the view's edges.
  size: HandleSize = 100.0,
  // How many pixels the pointer may miss a handle by.
  tolerance: NotNegative = 8.0,
  // A handle is withdrawn when it's within this many degrees of end-on or edge-on.
  withdraw_degrees: WithdrawAngle = 10.0,
  // With perspective, one drag takes the pivot to at most this many times its depth at the grab.
  // Snapping may add half a step.
  reach: Reach = 20.0,
  // One drag shrinks an object by no more than this factor, since nothing could scale it back
  // from 0.
  least_factor: Fraction = 0.01,
  // Where the handles sit, and what the held objects turn and scale about.
  pivot: Pivot = :mean,
}
