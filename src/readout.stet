// What a drag amounts to so far, and what that does to an object.

import vectors { vec3 }

import ./geometry { Mat3, Quat, Vec3 }
import ./scene { Transform }
import ./selection { Anchor, Frame, Target }

// How far an edge may be from the exact result, as a share of that one's length.
const tolerance = 1e-3

// Each is the total since the grab. `moved` is in world units along each of the handles' axes.
// `rotated` is in degrees, with whole turns included, counterclockwise about a unit vector in the
// world. `scaled` is the factor along each of the handles' axes.
pub type Readout = moved(Vec3) | rotated(F64, Vec3) | scaled(Vec3)

pub Readout is Shown {
  fn text(self) -> Text {
    match self {
      :moved(by) => {
        places = places_for(by.max_abs_component())
        "x {number(by.x, places)}, y {number(by.y, places)}, z {number(by.z, places)}"
      }
      :rotated(degrees, _) => "{number(degrees)}°"
      :scaled(by) => "x {number(by.x)}×, y {number(by.y)}×, z {number(by.z)}×"
    }
  }
}

type Places = Int where 3 <= it <= 9

// Returns as many places as give the distance three significant digits.
fn places_for(distance: F64) -> Places {
  3 + [0.1, 0.01, 1e-3, 1e-4, 1e-5, 1e-6].count(power => distance < power)
}

// Adding 0 turns -0 into 0.
fn number(value: F64, places: Places = 3) -> Text {
  (value.round_to(places) + 0.0).without_exponent()
}

// A readout, and its turn in the world, which is too slow to work out again for each target.
pub type Motion { pub readonly readout: Readout, turn: Quat = Quat.identity() }

pub fn Motion.of(readout: Readout) -> Motion {
  :rotated(degrees, axis) = readout else return Motion { readout }
  Motion { readout, turn: Quat.from_rotation_vector(axis * within_a_turn(degrees).to_radians()) }
}

// Returns the target's new transform. It's worked out from the one at the grab, so errors don't
// build up over a drag, and a drag that amounts to nothing leaves every bit as it was. There's
// none if rounding has ruined a rotation that the position depends on.
pub fn Motion.apply(self, frame: Frame, target: Target) -> Transform? {
  claim if @readout.is_nothing() { result is some(after) and identical(after, target.before) }

  match @readout {
    :moved(by) => if by == Vec3.zero() {
      target.before
    } else {
      shift(target, frame.axes.apply(by))
    }
    :rotated(degrees, axis) => {
      if within_a_turn(degrees) == 0.0 { return target.before }
      turned = rotate(target, frame.pivot, @turn, axis, within_a_turn(degrees).to_radians())
      anchored(target, frame.anchor, turned)
    }
    :scaled(by) => {
      if by == vec3(1.0, 1.0, 1.0) { return target.before }
      anchored(target, frame.anchor, scale(target, frame, by))
    }
  }
}

// Gives a target that's been turned or scaled the position that keeps its anchor still.
fn anchored(target: Target, anchor: Anchor, after: Transform) -> Transform? {
  match anchor {
    :origins(_) => Transform { ..after, position: target.before.position }
    :hinge(id, point) if id == target.id => {
      (from, to) = (try target.before.arm(point), try after.arm(point))
      Transform { ..after, position: target.before.position + (from - to) }
    }
    :shared | :loose | :hinge(_, _) => after
  }
}

// Whether this new transform leaves one of the target's edges away from where the exact turn or
// stretch would put it. The scale that it had is left out of both, so its size can't overflow.
pub fn Motion.is_approximate(self, frame: Frame, target: Target, after: Transform) -> Bool {
  (actual, exact) = match @readout {
    :moved(_) => return false
    :rotated(_, _) => {
      was = target.edges(target.before.rotation) else return true
      (target.edges(after.rotation) else return true, Mat3.from_quat(@turn).times(was))
    }
    :scaled(by) => {
      // Taking very skewed axes into their own space would give rounding errors in place of zeros.
      stretched = if frame.anchor is :origins(:local) or target.axes == frame.axes {
        target.axes.times(Mat3.from_scale(by))
      } else {
        frame.axes.times(Mat3.from_scale(by)).times(frame.to_axes.times(target.axes))
      }

      (target.axes.times(Mat3.from_scale(after.scale / target.before.scale)), stretched)
    }
  }

  // An edge with no length stays exactly as it is.
  size = target.before.scale
  (size.x != 0.0 and strays(actual.x, exact.x))
    or (size.y != 0.0 and strays(actual.y, exact.y))
    or (size.z != 0.0 and strays(actual.z, exact.z))
}

fn strays(edge: Vec3, exact: Vec3) -> Bool { (edge - exact).length() > tolerance * exact.length() }

fn within_a_turn(degrees: F64) -> F64 { degrees - (degrees / 360.0).round() * 360.0 }

// Moves the target by a step in the world.
fn shift(target: Target, step: Vec3) -> Transform {
  Transform { ..target.before, position: target.before.position + target.to_parent.apply(step) }
}

fn rotate(target: Target, pivot: Vec3, in_world: Quat, axis: Vec3, radians: F64) -> Transform {
  arm = target.origin - pivot
  orbit = in_world.rotate(arm) - arm

  // In a mirror, a rotation goes the other way. The inverse can't tell that, since for a thin
  // parent, its determinant is lost in rounding.
  handedness = target.to_world.determinant().sign()
  own_axis = target.to_parent.apply(axis)
  turn = Quat.from_rotation_vector(own_axis * (handedness * radians / own_axis.length()))
  Transform { ..shift(target, orbit), rotation: turn.times(target.before.rotation) }
}

// Each of the target's own axes grows as much as that direction does. That's exact if they lie
// along the frame's axes. Otherwise the exact result is skewed, which a Transform can't hold.
fn scale(target: Target, frame: Frame, by: Vec3) -> Transform {
  if frame.anchor is :origins(:local) {
    return Transform { ..target.before, scale: target.before.scale * by }
  }

  own = vec3(
    factor_along(target.axes.x, frame, by),
    factor_along(target.axes.y, frame, by),
    factor_along(target.axes.z, frame, by),
  )

  spread = frame.growth(target.origin - frame.pivot, by)
  Transform { ..shift(target, spread), scale: target.before.scale * own }
}

fn factor_along(direction: Vec3, frame: Frame, by: Vec3) -> F64 {
  factor = (direction + frame.growth(direction, by)).length()

  // Along one of the frame's axes, rounding mustn't turn a scale of 1 into 0.9999999999999999.
  [by.x, by.y, by.z].first_where(exact => factor.is_near(exact, 1e-12 * max(exact, 1.0)))
    else factor
}

pub spec fn Readout.is_nothing(self) -> Bool {
  match self {
    :moved(by) => by == Vec3.zero()
    :rotated(degrees, _) => degrees == 0.0
    :scaled(by) => by == vec3(1.0, 1.0, 1.0)
  }
}
