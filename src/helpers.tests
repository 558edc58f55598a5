// Scenes and comparisons that the tests share.

import vectors { vec2, vec3 }

import ./camera { Camera, Lens }
import ./frame { Frame }
import ./geometry { Mat3, Quat, Vec2, Vec3 }
import ./layout { Layout }
import ./options { Options }
import ./scene { Object, Scene, Transform }

// The viewport is 800 by 600, so the origin is at (400, 300).
pub fn camera_at(eye: Vec3, lens: Lens = :perspective(60.0)) -> Camera {
  Camera.look_at(eye, Vec3.zero(), lens, vec2(800.0, 600.0)) catch e { panic("{e}") }
}

// Looks down -z with no perspective, at 100 pixels to a unit.
pub fn front_camera() -> Camera { camera_at(vec3(0.0, 0.0, 10.0), :orthographic(6.0)) }

// Sees every handle at the origin from a comfortable angle.
pub fn corner_camera() -> Camera { camera_at(vec3(6.0, 5.0, 8.0)) }

pub fn pixel_of(camera: Camera, point: Vec3) -> Vec2 {
  camera.project(point) else panic("the point is in front")
}

// Gives each object its position in the list as an id.
pub fn scene_of(objects: [Object], selected: [Int], camera: Camera = front_camera()) -> Scene {
  var scene = Scene { camera, selected: copy selected }
  for id, object in objects { scene.objects[id] = object }
  scene
}

pub fn object_at(x: F64, y: F64, z: F64, parent: Int? = none) -> Object {
  Object { transform: Transform { position: vec3(x, y, z) }, parent }
}

// Each number is in degrees, and together they're a rotation vector.
pub fn turn(x: F64, y: F64, z: F64) -> Quat {
  Quat.from_rotation_vector(vec3(x, y, z).map(F64.to_radians))
}

pub fn is_near(a: Vec3, b: Vec3) -> Bool { (a - b).length() < 1e-9 }

pub fn to_five_places(vector: Vec3) -> Vec3 { vector.map(number => number.round_to(5)) }

// Lays out handles along the world's axes.
pub fn layout_at(
  camera: Camera,
  options: Options = Options {},
  center: Vec3 = Vec3.zero(),
) -> Layout {
  frame = Frame { center, axes: Mat3.identity(), to_axes: Mat3.identity() }
  Layout.of(camera, frame, options) else panic("the pivot is in front")
}
