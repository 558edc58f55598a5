// Turns the pointer's travel into movement along a line or in a plane.
//
// The pivot keeps pace with the pointer on the screen, wherever on the handle it was grabbed. So no
// travel means no movement, and the pivot can't pass behind the camera.

import ./geometry { Vec2, Vec3, unit }
import ./handle { Grip }
import ./layout { Layout }
import ./options { Snap }
import ./snap { Stops, lands_on_grid }

// A share of the pivot's depth at the grab. Any nearer, and rounding could hide which side it's on.
const least_depth = 1e-9

// Returns how far to move along each of the frame's axes, for a travel in pixels since the grab.
pub fn distances(layout: Layout, grip: Grip, travel: Vec2) -> Vec3 {
  claim if travel == Vec2.zero() { result == Vec3.zero() }

  if travel == Vec2.zero() { return Vec3.zero() }
  arrow_lengths = match grip {
    :line(axis) => {
      arm = layout.arm(layout.axis(axis))
      unit(axis) * (travel.dot(arm) / arm.length_squared())
    }
    :plane(axis) => {
      (first, second) = layout.sides(axis)
      shares = layout.in_plane(first, second, travel)
      unit((axis + 1) % 3) * shares.x + unit((axis + 2) % 3) * shares.y
    }
    :center => {
      shares = layout.in_plane(layout.right, layout.up, travel)
      layout.frame.to_axes.apply(layout.right * shares.x + layout.up * shares.y)
    }
    :ring(_) | :outer_ring => panic("a ring doesn't slide")
  }

  estimate = arrow_lengths * layout.options.size / layout.view.pixels_per_unit
  estimate * perspective_gain(depth_gained(layout, estimate), layout.options.reach)
}

// Snaps the distances to the nearest stop that leaves the pivot in front of the camera. Returns
// none if there's none, which takes a pointer that's far beyond any screen.
pub fn snapped(layout: Layout, grip: Grip, smooth: Vec3, snap: Snap) -> Vec3? {
  spec has_grid = snap.grid and snap.move is not none and layout.options.axes == :world

  claim if smooth == Vec3.zero() and not has_grid { result is some(by) and by == Vec3.zero() }
  claim if has_grid and snap.move is some(step) and result is some(by) {
    lands_on_grid(layout.frame.center, grip, by, step)
  }

  step = snap.move else {
    return if smooth == Vec3.zero() or is_in_front(layout, smooth) { smooth } else { none }
  }

  stops = if snap.grid and layout.options.axes == :world {
    Stops.on_grid(step, layout.frame.center, grip)
  } else {
    Stops.from_grab(step)
  }

  stops.nearest_to(smooth, moved => is_in_front(layout, moved))
}

fn is_in_front(layout: Layout, moved: Vec3) -> Bool {
  1.0 + depth_gained(layout, moved) > least_depth
}

// Returns how much a move along the frame's axes adds to the pivot's depth, as a share of it.
fn depth_gained(layout: Layout, moved: Vec3) -> F64 {
  layout.view.away.dot(layout.frame.axes.apply(moved))
}

// A pivot that recedes covers fewer pixels for each unit, so it has to go farther than an
// estimate from its first pace. This returns how many times as far, when the pointer has gone that
// share of the way to the horizon. The exact answer grows without limit there, and changes sign
// beyond it, so the pivot stops at `reach` times its first depth.
fn perspective_gain(toward_horizon: F64, reach: F64) -> F64 {
  limit = 1.0 - 1.0 / reach
  if toward_horizon <= limit {
    1.0 / (1.0 - toward_horizon)
  } else {
    (reach - 1.0) / toward_horizon
  }
}
