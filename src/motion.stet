// Works out what a readout does to each object.

import vectors { Axis, vec3 }

import ./frame { Frame }
import ./geometry { Mat3, Quat, Vec3, column }
import ./handle { Grip }
import ./readout { Readout }
import ./scene { Transform }
import ./selection { Target }
import ./site { Anchor }

// How far an edge may be from the exact result, as a share of that one's length.
const tolerance = 1e-3

// `move` and `stretch` are along the frame's axes. The last two are for Each with local axes, where
// every target goes by its own axes in place of the frame's.
pub type Motion = move(Vec3) | turn(Turn) | stretch(Vec3) | own_turn(F64, Axis) | own_stretch(Vec3)

// `degrees` leaves out whole turns. `in_world` is too slow to work out again for each target.
pub type Turn { degrees: F64, axis: Vec3, in_world: Quat }

fn Turn.new(total: F64, axis: Vec3) -> Turn {
  degrees = total - (total / 360.0).round() * 360.0
  Turn { degrees, axis, in_world: Quat.from_rotation_vector(axis * degrees.to_radians()) }
}

pub fn Motion.of(readout: Readout, frame: Frame, grip: Grip) -> Motion {
  claim if readout.is_nothing() { result.is_nothing() }

  on_own_axes = frame.anchor is :origins(:local)
  match readout {
    :moved(by) => :move(by)
    // The outer ring's axis is the same for every target.
    :rotated(degrees, _) if on_own_axes and grip is :ring(axis) => :own_turn(degrees, axis)
    :rotated(degrees, axis) => :turn(Turn.new(degrees, axis))
    :scaled(by) => if on_own_axes { :own_stretch(by) } else { :stretch(by) }
  }
}

// Returns the target's new transform. It's worked out from the one at the grab, so errors don't
// build up over a drag, and a drag that amounts to nothing leaves every bit as it was. There's
// none if rounding has ruined a rotation that the position depends on.
pub fn Motion.apply(self, frame: Frame, target: Target) -> Transform? {
  claim if @is_nothing() { result is some(after) and identical(after, target.before) }

  match self {
    :move(by) if by == Vec3.zero() => target.before
    :move(by) => shift(target, frame.axes.apply(by))
    :turn(turn) => turn.apply(frame, target)
    :own_turn(degrees, axis) => Turn.new(degrees, column(target.axes, axis)).apply(frame, target)
    :stretch(by) | :own_stretch(by) if by == vec3(1.0, 1.0, 1.0) => target.before
    :stretch(by) => anchored(target, frame.anchor, scale(target, frame, by))
    :own_stretch(by) => Transform { ..target.before, scale: target.before.scale * by }
  }
}

// Moves the target by a step in the world.
fn shift(target: Target, step: Vec3) -> Transform {
  Transform { ..target.before, position: target.before.position + target.to_parent.apply(step) }
}

fn Turn.apply(self, frame: Frame, target: Target) -> Transform? {
  if @degrees == 0.0 { return target.before }
  arm = target.origin - frame.center
  orbit = @in_world.rotate(arm) - arm

  // In a mirror, a rotation goes the other way. The inverse can't tell that, since for a thin
  // parent, its determinant is lost in rounding.
  radians = target.to_world.determinant().sign() * @degrees.to_radians()
  axis = target.to_parent.apply(@axis)
  in_parent = Quat.from_rotation_vector(axis * (radians / axis.length()))
  turned = Transform { ..shift(target, orbit), rotation: in_parent.times(target.before.rotation) }
  anchored(target, frame.anchor, turned)
}

// Each of the target's own axes grows as much as that direction does. That's exact if they lie
// along the frame's axes. Otherwise the exact result is skewed, which a Transform can't hold.
fn scale(target: Target, frame: Frame, by: Vec3) -> Transform {
  own = vec3(
    factor_along(target.axes.x, frame, by),
    factor_along(target.axes.y, frame, by),
    factor_along(target.axes.z, frame, by),
  )

  spread = frame.growth(target.origin - frame.center, by)
  Transform { ..shift(target, spread), scale: target.before.scale * own }
}

fn factor_along(direction: Vec3, frame: Frame, by: Vec3) -> F64 {
  factor = (direction + frame.growth(direction, by)).length()

  // Along one of the frame's axes, rounding mustn't turn a scale of 1 into 0.9999999999999999.
  [by.x, by.y, by.z].first_where(exact => factor.is_near(exact, 1e-12 * max(exact, 1.0)))
    else factor
}

// Gives a target that's been turned or scaled the position that keeps its anchor still.
fn anchored(target: Target, anchor: Anchor, after: Transform) -> Transform? {
  match anchor {
    :origins(_) => Transform { ..after, position: target.before.position }
    :hinge(id, point) if id == target.id => {
      (from, to) = (try target.before.arm(point), try after.arm(point))
      Transform { ..after, position: target.before.position + (from - to) }
    }
    :shared | :loose | :hinge(_, _) => after
  }
}

// Whether this new transform leaves one of the target's edges away from where the exact turn or
// stretch would put it. The scale that it had is left out of both, so its size can't overflow.
pub fn Motion.is_approximate(self, frame: Frame, target: Target, after: Transform) -> Bool {
  match self {
    :move(_) => false
    :turn(turn) => misses_turn(target, after, turn)
    :own_turn(degrees, axis) =>
      misses_turn(target, after, Turn.new(degrees, column(target.axes, axis)))
    :stretch(by) if target.axes != frame.axes => {
      exact = frame.axes.times(Mat3.from_scale(by)).times(frame.to_axes.times(target.axes))
      misses_stretch(target, after, exact)
    }
    // Taking very skewed axes into their own space would give rounding errors in place of zeros.
    :stretch(by) | :own_stretch(by) =>
      misses_stretch(target, after, target.axes.times(Mat3.from_scale(by)))
  }
}

fn misses_turn(target: Target, after: Transform, turn: Turn) -> Bool {
  was = target.edges(target.before.rotation) else return true
  now = target.edges(after.rotation) else return true
  has_stray_edge(target, now, Mat3.from_quat(turn.in_world).times(was))
}

fn misses_stretch(target: Target, after: Transform, exact: Mat3) -> Bool {
  now = target.axes.times(Mat3.from_scale(after.scale / target.before.scale))
  has_stray_edge(target, now, exact)
}

fn has_stray_edge(target: Target, actual: Mat3, exact: Mat3) -> Bool {
  // An edge with no length stays exactly as it is.
  size = target.before.scale
  (size.x != 0.0 and strays(actual.x, exact.x))
    or (size.y != 0.0 and strays(actual.y, exact.y))
    or (size.z != 0.0 and strays(actual.z, exact.z))
}

fn strays(edge: Vec3, exact: Vec3) -> Bool { (edge - exact).length() > tolerance * exact.length() }

pub spec fn Motion.is_nothing(self) -> Bool {
  match self {
    :move(by) => by == Vec3.zero()
    :turn(turn) => turn.degrees == 0.0
    :own_turn(degrees, _) => degrees == 0.0
    :stretch(by) | :own_stretch(by) => by == vec3(1.0, 1.0, 1.0)
  }
}
