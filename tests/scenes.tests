// Makes random scenes, cameras and options.

import handles { Axes, Camera, Lens, Object, Options, Pivot, Positive, Quat, Scene, Snap, Tool }
import handles { Transform, Vec3 }
import random { Rng }
import vectors { vec2 }

import ../src/helpers { scene_of }
import ./model { pivot_of }

pub const object_count = 6

pub fn between(edit rng: Rng, low: F64, high: F64) -> F64 { low + (high - low) * rng.float() }

pub fn in_cube(edit rng: Rng, half: F64) -> Vec3 {
  Vec3.zero().map(_ => between(edit rng, -half, half))
}

// Every scale is the same size on each axis unless `is_uneven`, and any of them may mirror.
pub fn random_scene(edit rng: Rng, is_uneven: Bool) -> Scene {
  objects = List.filled_by(object_count, id => {
    size = between(edit rng, 0.6, 1.5)
    scale = in_cube(edit rng, 1.0).map(sign => {
      sign.sign() * if is_uneven { between(edit rng, 0.6, 1.5) } else { size }
    })

    // A rotation's length means nothing, and a caller's needn't be 1.
    var rotation = any_turn(edit rng)
    length = between(edit rng, 0.5, 2.0)
    for edit part in rotation.parts { part *= length }

    parent = rng.below(id + 1)
    transform = Transform { position: in_cube(edit rng, 1.0), rotation, scale }
    Object { transform, parent: if parent < id { parent } else { none } }
  })

  var scene = scene_of(objects, List.filled_by(1 + rng.below(4), _ => rng.below(object_count)))
  scene.camera = random_camera(edit rng, pivot_of(scene))
  scene
}

// Several objects are held. The last is in a parent whose sides differ by up to 10,000 times, so
// its edges may be all but parallel.
pub fn skewed_group(edit rng: Rng) -> Scene {
  var scene = random_scene(edit rng, true)
  scale = in_cube(edit rng, 1.0).map(sign => sign.sign() * 1e-4.pow(rng.float()))
  (parent, child) = (object_count, object_count + 1)
  scene.objects[parent] = Object { transform: Transform { rotation: any_turn(edit rng), scale } }
  scene.objects[child] = Object { transform: Transform { rotation: any_turn(edit rng) }, parent }
  scene.selected.push(child)
  scene.camera = random_camera(edit rng, pivot_of(scene))
  scene
}

fn any_turn(edit rng: Rng) -> Quat { Quat.from_rotation_vector(in_cube(edit rng, 3.0)) }

// The camera is near or far, is rolled, and has the point up to 44 degrees from its middle.
pub fn random_camera(edit rng: Rng, point: Vec3) -> Camera {
  distance = 60.0.pow(between(edit rng, -0.2, 1.0))
  eye = point + in_cube(edit rng, 1.0).normalize_or_zero() * distance
  size = between(edit rng, 20.0, 100.0)
  lens: Lens = if rng.below(3) == 0 { :orthographic(size) } else { :perspective(size) }
  viewport = vec2(800.0, 600.0).map(pixels => pixels * between(edit rng, 0.5, 2.0))
  target = point + in_cube(edit rng, 0.4 * distance)
  Camera.look_at(eye, target, lens, viewport, up: in_cube(edit rng, 1.0))
}

// Nothing is left at its default, apart from `snap` and `pivot`.
pub fn random_options(edit rng: Rng, tool: Tool) -> Options {
  Options {
    tool,
    axes: Axes.all[rng.below(2)],
    size: between(edit rng, 30.0, 300.0),
    tolerance: between(edit rng, 1.0, 20.0),
    withdraw_degrees: between(edit rng, 1.0, 35.0),
    reach: 30.0.pow(between(edit rng, 0.05, 1.0)),
    least_factor: between(edit rng, 0.001, 0.9),
  }
}

// A point may be in the world, or on any object, and is often on the one that was selected last.
pub fn random_pivot(edit rng: Rng, scene: Scene) -> Pivot {
  point = in_cube(edit rng, 2.0)
  match rng.below(7) {
    0 => :mean
    1 => :last
    2 => :each
    3 => :point(point, none)
    4 => :point(point, scene.selected.last())
    else => :point(point, rng.below(scene.objects.size))
  }
}

// Each tool has a step of its own half of the time, and the grid is on half of the time.
pub fn random_snap(edit rng: Rng) -> Snap {
  Snap {
    move: random_step(edit rng, 2.0),
    rotate: random_step(edit rng, 50.0),
    scale: random_step(edit rng, 0.7),
    grid: rng.below(2) == 0,
  }
}

fn random_step(edit rng: Rng, largest: F64) -> Positive? {
  if rng.below(2) == 0 { none } else { Positive.of(largest * between(edit rng, 0.02, 1.0)) }
}
