import vectors { vec3 }

import ./helpers { is_near, object_at, scene_of, turn }
import ./options { Axes }
import ./scene { Object, Transform }
import ./selection { find_targets }

fn frame_of(scene: Scene, axes: Axes = :world) -> Frame? {
  Frame.of(scene, find_targets(scene), Options { axes })
}

fn local_axes(scene: Scene) -> Mat3 {
  frame_of(scene, :local)?.axes else panic("something is selected")
}

test "the pivot is amid the targets, and a carried child doesn't pull on it" {
  objects = [object_at(2.0, 0.0, 0.0), object_at(0.0, 4.0, 0.0), object_at(9.0, 9.0, 9.0, 0)]
  expect frame_of(scene_of(objects, [0, 1, 2]))?.center == vec3(1.0, 2.0, 0.0)
  expect frame_of(scene_of(objects, [])) is none
}

test "local axes are the last target's, even if it has no size" {
  turned = Transform { rotation: turn(0.0, 0.0, 90.0), scale: Vec3.zero() }
  scene = scene_of([Object {}, Object { transform: turned }], [0, 1])
  expect is_near(local_axes(scene).x, vec3(0.0, 1.0, 0.0))
  expect frame_of(scene)?.axes == Mat3.identity()
}

test "a group's local axes are squared up, however skewed, and a mirror stays a mirror" {
  (thickness, mirror) = (each(0.5, 1e-6, 1e-12), each(1.0, -1.0))
  tilt = turn(20.0, 50.0, -70.0)
  parent = Object { transform: Transform { rotation: tilt, scale: vec3(1.0, thickness, mirror) } }
  child = Object { transform: Transform { rotation: turn(0.0, 0.0, 45.0) }, parent: 0 }
  axes = local_axes(scene_of([parent, child, Object {}], [2, 1]))
  expect is_near(axes.x, tilt.rotate(vec3(1.0, thickness, 0.0).normalize_or_zero()))
  expect (axes.y - tilt.rotate(vec3(-thickness, 1.0, 0.0).normalize_or_zero())).length() < 1e-3
  expect axes.x.dot(axes.y).abs() < 1e-12 and axes.y.length().is_near(1.0, 1e-12)
  expect is_near(axes.z, axes.x.cross(axes.y) * mirror)
}

test "a selected child doesn't make a group of its parent" {
  uneven = Object { transform: Transform { scale: vec3(1.0, 3.0, 1.0) } }
  turned = Object { transform: Transform { rotation: turn(0.0, 0.0, 45.0) }, parent: 0 }
  axes = local_axes(scene_of([uneven, turned, Object { parent: 1 }], [1, 2]))
  expect is_near(axes.y, vec3(-1.0, 3.0, 0.0).normalize_or_zero())
}

test "an object in a flattened parent is refused, unless the parent carries it" {
  objects = [Object { transform: Transform { scale: vec3(1.0, 0.0, 1.0) } }, Object { parent: 0 }]
  expect frame_of(scene_of(objects, [1])) fails :flat_parent(1)
  expect frame_of(scene_of(objects, [1, 0])) is not none
}

test "a cycle is refused even if all of it is selected" {
  scene = scene_of([Object { parent: 1 }, Object { parent: 0 }], [0, 1])
  expect frame_of(scene) fails :parent_cycle(_)
}

test "a parent is flat by its proportions, whatever its size" {
  size = each(1e-50, 1.0, 1e50)
  (shape, is_flat) = each(
    (vec3(1.0, 1e-12, 1.0), false),
    (vec3(1e-6, 1e-6, -1.0), false),
    (vec3(1e-13, 1.0, 1.0), true),
    (vec3(1e-7, 1.0, 1e-7), true),
    (Vec3.zero(), true),
  )

  objects = [Object { transform: Transform { scale: shape * size } }, Object { parent: 0 }]
  if is_flat {
    expect frame_of(scene_of(objects, [1])) fails :flat_parent(1)
  } else {
    expect frame_of(scene_of(objects, [1])) succeeds
  }
}
