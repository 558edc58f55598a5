// Turns the pointer's travel into movement along a line or in a plane.
//
// The pivot keeps pace with the pointer on the screen, wherever on the handle it was grabbed. So no
// travel means no movement, and the pivot can't pass behind the camera.

import ./geometry { Vec2, Vec3, unit }
import ./handle { Grip }
import ./layout { Layout }

// Returns how far to move along each of the frame's axes, for a travel in pixels since the grab.
pub fn distances(layout: Layout, grip: Grip, travel: Vec2) -> Vec3 {
  arrow_lengths = match grip {
    :line(axis) => {
      arm = layout.arm(layout.axis(axis))
      unit(axis) * (travel.dot(arm) / arm.length_squared())
    }
    :plane(axis) => {
      (first, second) = layout.sides(axis)
      shares = layout.in_plane(first, second, travel)
      unit((axis + 1) % 3) * shares.x + unit((axis + 2) % 3) * shares.y
    }
    :center => {
      shares = layout.in_plane(layout.right, layout.up, travel)
      layout.frame.to_axes.apply(layout.right * shares.x + layout.up * shares.y)
    }
    :ring(_) | :outer_ring => panic("a ring doesn't slide")
  }

  estimate = arrow_lengths * layout.options.size / layout.view.pixels_per_unit
  toward_horizon = layout.view.away.dot(layout.frame.axes.apply(estimate))
  estimate * perspective_gain(toward_horizon, layout.options.reach)
}

// An object that recedes covers fewer pixels for each unit, so it has to go farther than an
// estimate from its first pace. This returns how many times as far, when the pointer has gone that
// share of the way to the horizon. The exact answer grows without limit there, and changes sign
// beyond it, so the object stops at `reach` times its first depth.
fn perspective_gain(toward_horizon: F64, reach: F64) -> F64 {
  limit = 1.0 - 1.0 / reach
  if toward_horizon <= limit {
    1.0 / (1.0 - toward_horizon)
  } else {
    (reach - 1.0) / toward_horizon
  }
}
