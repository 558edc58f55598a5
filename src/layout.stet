// Places the handles on the screen, and decides which of them face the camera well enough to use.

import vectors { Axis, vec2 }

import ./camera { Camera, CloseUp }
import ./frame { Frame }
import ./geometry { Vec2, Vec3, column, plane_of }
import ./handle { Handle }
import ./options { Options }

// A handle that's about to be withdrawn can still be grabbed, so it has to stay easy to see.
const faintest = 0.35

// The pivot may be up to about 89.4 degrees from the middle of the view.
const least_cosine = 0.01

// In arrow lengths. Any nearer, and a pointer that circles the pivot outruns `ring.fastest_turn`.
const hub_radius = 0.1

// `right` and `up` are the camera's.
pub data Layout { frame: Frame, view: CloseUp, right: Vec3, up: Vec3, options: Options }

// Returns none if the pivot is behind the camera, or so nearly level with it that perspective would
// smear the handles without limit.
pub fn Layout.of(camera: Camera, frame: Frame, options: Options) -> Layout? {
  view = try camera.close_up(frame.center)
  if view.sight.dot(camera.forward) < least_cosine { return none }
  Layout { frame, view, right: camera.right, up: camera.up, options }
}

// Returns the pixels from the pivot to a place that's given in arrow lengths, in world directions.
pub fn Layout.arm(self, place: Vec3) -> Vec2 { @view.on_screen(place) * @options.size }

pub fn Layout.pixel(self, place: Vec3) -> Vec2 { @view.center + @arm(place) }

// Returns how much of each direction adds up to this arm. Their plane mustn't be edge-on.
pub fn Layout.in_plane(self, first: Vec3, second: Vec3, arm: Vec2) -> Vec2 {
  (across, along) = (@arm(first), @arm(second))
  vec2(arm.cross(along), across.cross(arm)) / across.cross(along)
}

pub fn Layout.axis(self, axis: Axis) -> Vec3 { column(@frame.axes, axis) }

// Returns the two axes other than this one.
pub fn Layout.sides(self, axis: Axis) -> (Vec3, Vec3) {
  (@axis((axis + 1) % 3), @axis((axis + 2) % 3))
}

// Returns the middle of the part that's grabbed, in arrow lengths from the pivot.
pub fn Layout.knob(self, handle: Handle) -> Vec3 {
  match handle.grip {
    :line(axis) => @axis(axis)
    :plane(axis) => {
      (first, second) = @sides(axis)
      (first + second) * 0.42
    }
    :center | :ring(_) | :outer_ring => Vec3.zero()
  }
}

// Returns the unit vector that a ring turns about. The outer ring's points at the viewer.
pub fn Layout.ring_axis(self, handle: Handle) -> Vec3 {
  if handle.grip is :ring(axis) { @axis(axis) } else { @right.cross(@up) }
}

// Near the pivot, a tremble of the hand would swing a ring all the way around.
pub fn Layout.is_at_hub(self, pointer: Vec2) -> Bool {
  (pointer - @view.center).length() < hub_radius * @options.size
}

// Returns the direction in a ring's plane that appears to lead from the pivot to the pointer.
// That's toward where the pointer's ray meets the plane, and it carries on smoothly above the
// horizon, where the ray misses.
pub fn Layout.spoke(self, handle: Handle, pointer: Vec2) -> Vec3 {
  (first, second) = plane_of(@ring_axis(handle))
  shares = @in_plane(first, second, pointer - @view.center)
  (first * shares.x + second * shares.y) / shares.x.hypot(shares.y)
}

// Returns the share of a handle's length or area that the camera sees, which is 0 when it's end-on.
// That's judged along the line from the eye to the pivot, which at the side of a wide view is far
// from the direction that the camera faces.
pub fn Layout.exposure(self, handle: Handle) -> F64 {
  match handle.grip {
    :line(axis) => @axis(axis).cross(@view.sight).length()
    :plane(axis) => {
      (first, second) = @sides(axis)
      first.cross(second).dot(@view.sight).abs()
    }
    :ring(axis) => @axis(axis).dot(@view.sight).abs()
    :center | :outer_ring => 1.0
  }
}

fn Layout.least_exposure(self) -> F64 { @options.withdraw_degrees.to_radians().sin() }

pub fn Layout.offers(self, handle: Handle) -> Bool {
  handle.tool == @options.tool and @exposure(handle) >= @least_exposure()
}

// A handle fades as it nears the angle where it's withdrawn.
pub fn Layout.opacity(self, handle: Handle) -> F64 {
  margin = @exposure(handle) / @least_exposure() - 1.0
  (faintest + margin).clamp(faintest, 1.0)
}

// Lists the handles on offer from back to front. The center is last, since every arrow meets it.
pub fn Layout.handles(self) -> List<Handle> {
  offered = Handle.all.filter(handle => @offers(handle))
  offered.sorted_by(handle => (handle.grip is :center, -@knob(handle).dot(@view.sight)))
}

pub spec fn Layout.anchors_each(self) -> Bool {
  (@frame.anchor is :origins(_)) == (@options.pivot is :each)
}
