import vectors { vec3 }

import ./helpers { is_near, object_at, scene_of, turn }
import ./options { Axes }

fn frame_of(scene: Scene, axes: Axes) -> Frame {
  Selection.of(scene, Options { axes })?.frame else panic("something is selected")
}

type Id = Int where 0 <= it <= 5

test "the targets are the selected objects with no selected ancestor" (
  links: [Id; 6],
  selected: List<Id>,
) {
  // Each parent has a higher id than its child, so there's no cycle.
  objects =
    List.filled_by(6, id => Object { parent: if links[id] > id { links[id] } else { none } })
  var expected = List<Int>()
  for id in selected {
    var above = objects[id].parent, is_carried = false
    while above is some(ancestor) {
      if selected.any(other => other == ancestor) { is_carried = true }
      above = objects[ancestor].parent
    }

    if not is_carried { expected.push_unique(id) }
  }

  scene = scene_of(objects, selected.map(id => Int(id)))
  expect find_targets(scene).map(target => target.id) == expected
}

test "the pivot is amid the targets, and a carried child doesn't pull on it" {
  objects = [object_at(2.0, 0.0, 0.0), object_at(0.0, 4.0, 0.0), object_at(9.0, 9.0, 9.0, 0)]
  expect frame_of(scene_of(objects, [0, 1, 2]), :world).center == vec3(1.0, 2.0, 0.0)
  expect Selection.of(scene_of(objects, []), Options {}) is none
}

test "local axes are the last target's, even if it has no size" {
  turned = Transform { rotation: turn(0.0, 0.0, 90.0), scale: Vec3.zero() }
  scene = scene_of([Object {}, Object { transform: turned }], [0, 1])
  expect is_near(frame_of(scene, :local).axes.x, vec3(0.0, 1.0, 0.0))
  expect frame_of(scene, :world).axes == Mat3.identity()
}

test "a group's local axes are squared up, however skewed, and a mirror stays a mirror" {
  (thickness, mirror) = (each(0.5, 1e-6, 1e-12), each(1.0, -1.0))
  tilt = turn(20.0, 50.0, -70.0)
  parent = Object { transform: Transform { rotation: tilt, scale: vec3(1.0, thickness, mirror) } }
  child = Object { transform: Transform { rotation: turn(0.0, 0.0, 45.0) }, parent: 0 }
  axes = frame_of(scene_of([parent, child, Object {}], [2, 1]), :local).axes
  expect is_near(axes.x, tilt.rotate(vec3(1.0, thickness, 0.0).normalize_or_zero()))
  expect (axes.y - tilt.rotate(vec3(-thickness, 1.0, 0.0).normalize_or_zero())).length() < 1e-3
  expect axes.x.dot(axes.y).abs() < 1e-12 and axes.y.length().is_near(1.0, 1e-12)
  expect is_near(axes.z, axes.x.cross(axes.y) * mirror)
}

test "a selected child doesn't make a group of its parent" {
  uneven = Object { transform: Transform { scale: vec3(1.0, 3.0, 1.0) } }
  turned = Object { transform: Transform { rotation: turn(0.0, 0.0, 45.0) }, parent: 0 }
  axes = frame_of(scene_of([uneven, turned, Object { parent: 1 }], [1, 2]), :local).axes
  expect is_near(axes.y, vec3(-1.0, 3.0, 0.0).normalize_or_zero())
}

test "an object in a flattened parent is refused, unless the parent carries it" {
  objects = [Object { transform: Transform { scale: vec3(1.0, 0.0, 1.0) } }, Object { parent: 0 }]
  expect Selection.of(scene_of(objects, [1]), Options {}) fails :flat_parent(1)
  expect Selection.of(scene_of(objects, [1, 0]), Options {}) is not none
}

test "a cycle is refused even if all of it is selected" {
  scene = scene_of([Object { parent: 1 }, Object { parent: 0 }], [0, 1])
  expect Selection.of(scene, Options {}) fails :parent_cycle(_)
}

test "a parent is flat by its proportions, whatever its size" {
  size = each(1e-50, 1.0, 1e50)
  (shape, is_flat) = each(
    (vec3(1.0, 1e-12, 1.0), false),
    (vec3(1e-6, 1e-6, -1.0), false),
    (vec3(1e-13, 1.0, 1.0), true),
    (vec3(1e-7, 1.0, 1e-7), true),
    (Vec3.zero(), true),
  )

  objects = [Object { transform: Transform { scale: shape * size } }, Object { parent: 0 }]
  if is_flat {
    expect Selection.of(scene_of(objects, [1]), Options {}) fails :flat_parent(1)
  } else {
    expect Selection.of(scene_of(objects, [1]), Options {}) succeeds
  }
}
