// Turns the pointer's travel into scale factors.

import vectors { vec2, vec3 }

import ./geometry { Vec2, Vec3, unit }
import ./handle { Handle }
import ./layout { Layout }
import ./options { Positive }
import ./snap

// Returns the factor along each of the frame's axes, for a travel in pixels since the grab.
//
// Pulling a knob twice as far from the pivot doubles the size. That's measured against the knob's
// distance and not the pointer's, which is nearly 0 if an arrow is grabbed by its root.
pub fn factors(layout: Layout, handle: Handle, travel: Vec2, step: Positive?) -> Vec3 {
  claim if travel == Vec2.zero() { result == vec3(1.0, 1.0, 1.0) }

  if travel == Vec2.zero() { return vec3(1.0, 1.0, 1.0) }
  (doubling, stretched) = match handle.grip {
    :line(axis) => (layout.arm(layout.knob(handle)), unit(axis))
    :plane(axis) => (layout.arm(layout.knob(handle)), 1.0 - unit(axis))
    // An arrow's length to the right, or up, doubles it.
    :center => (vec2(0.5, -0.5) * layout.options.size, vec3(1.0, 1.0, 1.0))
    :ring(_) | :outer_ring => panic("a ring doesn't stretch")
  }

  smooth = 1.0 + travel.dot(doubling) / doubling.length_squared()
  factor = snap.to_factor(smooth, step, layout.options.least_factor)
  stretched.map(share => if share == 0.0 { 1.0 } else { factor })
}
