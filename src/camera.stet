// Maps the world to pixels. Space is right-handed, and pixels count from the viewport's top left.

import vectors { vec2, vec3 }
import extra/space
import ./geometry { Mat3, Quat, Vec2, Vec3, unit }

// `perspective` holds the angle from the bottom of the view to its top, in degrees. `orthographic`
// holds the height of the view, in world units.
pub type Lens = perspective(F64) | orthographic(F64)

pub type BadCamera = position | direction | lens | viewport

pub BadCamera is Shown {
  fn text(self) -> Text {
    match self {
      :position => "the camera's position isn't finite"
      :direction => "the camera has no direction, or looks straight along its up vector"
      :lens => "the lens needs an angle between 0 and 180 degrees, or a height over 0"
      :viewport => "the viewport needs a finite width and height over 0"
    }
  }
}

pub type Camera {
  pub readonly eye: Vec3,
  pub readonly right: Vec3,
  pub readonly up: Vec3,
  pub readonly forward: Vec3,
  pub readonly viewport: Vec2,
  has_perspective: Bool,
  // Pixels for each world unit. With perspective, that's at a depth of 1.
  zoom: F64,
}

// Makes a camera that looks down the -z axis of `rotation`, with y up. The viewport is in pixels.
pub fn Camera.new(eye: Vec3, rotation: Quat, lens: Lens, viewport: Vec2) -> Camera fails BadCamera {
  turn = rotation.normalize() else fail BadCamera.direction
  with_axes(eye, Mat3.from_quat(turn), lens, viewport)
}

pub fn Camera.look_at(
  eye: Vec3,
  target: Vec3,
  lens: Lens,
  viewport: Vec2,
  up: Vec3 = vec3(0.0, 1.0, 0.0),
) -> Camera fails BadCamera {
  if not eye.is_finite() { fail BadCamera.position }
  view = space.Mat4.look_at(eye, target, up) else fail BadCamera.direction
  to_view = Mat3 {
    x: view.transform_vector(unit(0)),
    y: view.transform_vector(unit(1)),
    z: view.transform_vector(unit(2)),
  }

  with_axes(eye, to_view.transpose(), lens, viewport)
}

fn with_axes(eye: Vec3, axes: Mat3, lens: Lens, viewport: Vec2) -> Camera fails BadCamera {
  if not eye.is_finite() { fail BadCamera.position }
  if not (viewport.is_finite() and viewport.x > 0.0 and viewport.y > 0.0) {
    fail BadCamera.viewport
  }

  height = match lens {
    :perspective(degrees) if 0.0 < degrees < 180.0 => 2.0 * (degrees / 2.0).to_radians().tan()
    :perspective(_) => fail BadCamera.lens
    :orthographic(units) => units
  }

  zoom = viewport.y / height
  if not (zoom.is_finite() and zoom > 0.0) { fail BadCamera.lens }
  has_perspective = lens is :perspective(_)
  Camera { eye, right: axes.x, up: axes.y, forward: -axes.z, viewport, has_perspective, zoom }
}

// Returns the pixel where a point appears. With perspective, a point that isn't in front of the
// camera has none.
pub fn Camera.project(self, point: Vec3) -> Vec2? { @close_up(point)?.center }

// How the world looks around one point. Handles are drawn and dragged in these terms, which stay
// well behaved where a ray from the pointer would run parallel to a handle, or miss its plane.
pub data CloseUp {
  // The pixel where the point appears.
  center: Vec2,
  // The unit vector from the eye toward the point.
  sight: Vec3,
  pixels_per_unit: F64,
  // The dot product of a step with each of these is how fast it moves the point across the screen,
  // down the screen, and away from the camera. The first two are in world units, so that they're
  // the same at any zoom, and the last is a share of the point's depth.
  across: Vec3,
  down: Vec3,
  away: Vec3,
}

internal fn Camera.close_up(self, point: Vec3) -> CloseUp? {
  offset = point - @eye
  depth = if @has_perspective { offset.dot(@forward) } else { 1.0 }
  if not depth > 0.0 { return none }

  away = if @has_perspective { @forward / depth } else { Vec3.zero() }
  sideways = vec2(offset.dot(@right), -offset.dot(@up))
  pixels_per_unit = @zoom / depth
  center = @viewport / 2.0 + sideways * pixels_per_unit
  if not (center.is_finite() and pixels_per_unit > 0.0) { return none }

  CloseUp {
    center,
    sight: if @has_perspective { try offset.normalize() } else { @forward },
    pixels_per_unit,
    across: @right - away * sideways.x,
    down: -@up - away * sideways.y,
    away,
  }
}

// Returns how a step from the point appears, in world units, if it keeps the pace that it starts
// at.
pub fn CloseUp.on_screen(self, step: Vec3) -> Vec2 { vec2(@across.dot(step), @down.dot(step)) }
