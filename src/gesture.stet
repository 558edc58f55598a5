// What a drag remembers of the pointer's path, and the readout that this comes to.

import vectors { vec3 }

import ./geometry { Vec2, Vec3 }
import ./grab { BadPointer, Grab }
import ./options { Snap }
import ./readout { Readout }
import ./ring { Ring }
import ./slide
import ./snap { to_step }
import ./stretch

// Moving and placing begin as a `click`, and are a `slide` once the pointer has left the pixel of
// the grab. Only a slide snaps, or a mere click would pull the object onto the grid.
pub type Gesture = click | slide | turn(Ring) | stretch

// Returns the gesture that a grab begins, and its readout.
pub fn Gesture.begin(grab: Grab) -> (Gesture, Readout) {
  match grab.handle.tool {
    :move | :place => (:click, :moved(Vec3.zero()))
    :rotate =>
      (:turn(Ring { pointer: grab.pointer }), :rotated(0.0, grab.layout.ring_axis(grab.handle)))
    :scale => (:stretch, :scaled(vec3(1.0, 1.0, 1.0)))
  }
}

// Returns what it is once the pointer has gone here, and its readout.
pub fn Gesture.led_to(self, grab: Grab, pointer: Vec2, snap: Snap) -> (Gesture, Readout)
    fails BadPointer {
  travel = pointer - grab.pointer
  match self {
    :click if pointer == grab.pointer => (:click, :moved(Vec3.zero()))
    :click | :slide => {
      smooth = slide.distances(grab.layout, grab.handle.grip, travel)
      by = slide.snapped(grab.layout, grab.handle.grip, smooth, snap)
      (:slide, :moved(by else fail BadPointer.too_far))
    }
    :turn(was) => {
      ring = was.led_to(grab, pointer)
      degrees = to_step(ring.dial.degrees(), snap.rotate)
      (:turn(ring), :rotated(degrees, grab.layout.ring_axis(grab.handle)))
    }
    :stretch => (:stretch, :scaled(stretch.factors(grab.layout, grab.handle, travel, snap.scale)))
  }
}
