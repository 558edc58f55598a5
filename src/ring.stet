// Turns the pointer's way around the pivot into an angle.

import ./dial { Bearing, Dial, Sweep }
import ./geometry { Vec2 }
import ./grab { BadPointer, Grab }
import ./layout { Layout }

// How many degrees a ring may turn while the pointer travels an arrow's length. That's 6 a pixel at
// the default size, which is enough to follow the rim of a ring that's 10 degrees from edge-on.
const fastest_turn = 600.0

// A ring that's held: how far it has turned, and where the pointer last was.
pub data Ring { dial: Dial = Dial.new(), pointer: Vec2 }

pub fn Ring.led_to(self, grab: Grab, pointer: Vec2) -> Ring fails BadPointer {
  if grab.layout.is_at_hub(pointer) { return Ring { dial: @dial, pointer } }
  Ring { dial: @dial.turned_to(bearing(grab, pointer), @sweep(grab.layout, pointer)), pointer }
}

fn bearing(grab: Grab, pointer: Vec2) -> Bearing {
  (layout, handle) = (grab.layout, grab.handle)
  (from, to) = (layout.spoke(handle, grab.pointer), layout.spoke(handle, pointer))
  radians = from.cross(to).dot(layout.ring_axis(handle)).atan2(from.dot(to))
  Bearing.of(radians.to_degrees()) else fail BadPointer.too_far
}

// Near the pivot, and more so on a slanted ring, a pixel can swing the bearing by half a turn. So
// the ring turns only as far as the pointer's travel allows, and makes up the rest as that goes on.
fn Ring.sweep(self, layout: Layout, pointer: Vec2) -> Sweep {
  claim if pointer.is_finite() and pointer == @pointer { result == 0.0 }

  min((pointer - @pointer).length() / layout.options.size * fastest_turn, 180.0)
}

// That's 6 degrees for each hundredth of an arrow's length that the pointer travels, up to 180.
pub spec fn Ring.sweep_allowed(self, layout: Layout, pointer: Vec2) -> F64 {
  min((pointer - @pointer).length() / layout.options.size * 600.0, 180.0)
}

// The dial holds still at the hub, and follows the pointer elsewhere.
pub spec fn Ring.follows(self, earlier: Ring, layout: Layout, pointer: Vec2) -> Bool {
  identical(@pointer, pointer)
    and if layout.is_at_hub(pointer) {
      identical(@dial, earlier.dial)
    } else {
      @dial.follows(earlier.dial, earlier.sweep_allowed(layout, pointer))
    }
}
