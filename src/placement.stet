// Turns a move of the handles into a new pivot option.

import ./flatness { Space }
import ./frame { Frame }
import ./geometry { Mat3, Vec3 }
import ./pivot { Pivot, Point }
import ./scene { BadScene, Scene }

// The pivot at the grab, as a point in the space where it's to be placed.
pub type Placement { start: Vec3, space: Int?, to_space: Mat3 }

// `last` is the last target's id.
pub fn Placement.of(scene: Scene, frame: Frame, last: Int) -> Placement fails BadScene {
  in_world = Placement { start: frame.center, space: none, to_space: Mat3.identity() }
  space: Int? = if frame.pivot is :point(_, given) { given } else { last }
  id = space else return in_world
  own = Space.of(scene, id)
  to_space = own.inward() else return in_world
  start: Vec3 = if frame.pivot is :point(point, _) {
    point
  } else {
    to_space.apply(frame.center - own.world.at)
  }

  Placement { start, space, to_space }
}

// Returns the point that's this far along the frame's axes, or none if its numbers can't hold that.
pub fn Placement.moved(self, frame: Frame, by: Vec3) -> Pivot? {
  :point(try Point.of(@start + @to_space.apply(frame.axes.apply(by))), @space)
}
