import handles { Axes, Object, Options, Snap, Transform }
import vectors { vec2, vec3 }

import ./editor { Editor, label_of }
import ../src/helpers { camera_at, corner_camera, is_near, object_at, scene_of, turn }

test "an arrow moves the object along its axis, and the readout says how far" {
  var editor = Editor.new(scene_of([object_at(1.0, 0.5, 3.0)], [0]))
  response = editor.drag(:move_x, -125.0, 40.0)
  expect editor.transform(0) == Transform { position: vec3(-0.25, 0.5, 3.0) }
  expect label_of(response) == "x -1.25, y 0, z 0"
}

test "local axes follow the object, and world axes don't" {
  (axes, expected) = each((Axes.local, vec3(0.0, 1.0, 0.0)), (Axes.world, vec3(2.0, 0.0, 0.0)))
  object = Object { transform: Transform { rotation: turn(0.0, 0.0, 90.0) } }
  var editor = Editor.new(scene_of([object], [0]), Options { axes })
  _ = editor.drag(:move_x, 200.0, 100.0)
  expect is_near(editor.origin(0), expected)
}

test "a child moves the same way in the world, whatever its parent's transform" {
  transform = Transform { rotation: turn(20.0, 50.0, -70.0), scale: vec3(-2.0, 0.1, 5.0) }
  var editor = Editor.new(scene_of([Object { transform }, object_at(0.1, 0.2, 0.3, 0)], [1]))
  before = editor.origin(1)
  _ = editor.drag(:move_xy, 100.0, -50.0)
  expect is_near(editor.origin(1) - before, vec3(1.0, -0.5, 0.0))
}

test "a child that's selected with its ancestor is moved once" {
  objects = [Object {}, object_at(1.0, 0.0, 0.0, 0), object_at(0.0, 1.0, 0.0, 1)]
  selected: List<Int> = each([0, 1], [2, 0], [2, 1, 0, 0])
  var editor = Editor.new(scene_of(objects, selected))
  expect editor.drag(:move_x, 100.0, 0.0).changes.map(change => change.id) == [0]
  expect editor.origin(2) == vec3(2.0, 1.0, 0.0)
}

test "the center moves the object across the view" {
  var editor = Editor.new(scene_of([Object {}], [0], corner_camera()))
  _ = editor.drag(:move_view, 120.0, 70.0)
  camera = editor.scene.camera
  expect camera.project(editor.origin(0)) is some(pixel)
    and (pixel - vec2(520.0, 230.0)).length() < 1e-9
  expect editor.origin(0).dot(camera.forward).abs() < 1e-9
}

test "snapping counts steps from the grab, so an object that's off the grid doesn't jump" {
  options = Options { snap: Snap { move: 0.5 } }
  var editor = Editor.new(scene_of([object_at(0.125, 0.125, 0.0)], [0]), options)
  _ = editor.drag(:move_xy, 24.0, -24.0)
  expect editor.origin(0) == vec3(0.125, 0.125, 0.0)
  expect editor.drag(:move_xy, 26.0, -110.0).readout == :moved(vec3(0.5, -1.0, 0.0))
  expect editor.origin(0) == vec3(0.625, -0.875, 0.0)
}

test "snapping can be switched during a drag" {
  var editor = Editor.new(scene_of([Object {}], [0]))
  pointer = editor.grab(:move_x) + vec2(75.0, 0.0)
  editor.gizmo.options.snap.move = 1.0
  expect editor.send(:move(pointer)).readout == :moved(vec3(1.0, 0.0, 0.0))
  editor.gizmo.options.snap.move = none
  expect editor.send(:move(pointer)).readout == :moved(vec3(0.75, 0.0, 0.0))
}

test "a long chain of selected objects is moved once, by its top" {
  count = 20_000
  objects =
    List.filled_by(count, id => Object { parent: if id + 1 < count { id + 1 } else { none } })
  var editor = Editor.new(scene_of(objects, List.filled_by(count, id => id)))
  expect editor.drag(:move_x, 100.0, 0.0).changes.map(change => change.id) == [count - 1]
  expect editor.origin(0) == vec3(1.0, 0.0, 0.0)
}

test "a snapped drag of the center lands on whole steps along all three axes" {
  options = Options { snap: Snap { move: 1.0 } }
  var editor = Editor.new(scene_of([Object {}], [0], corner_camera()), options)
  _ = editor.drag(:move_view, 120.0, 70.0)
  expect editor.origin(0) == vec3(2.0, 1.0, -2.0)
}

test "a step that would land behind the camera isn't taken" {
  (step, expected) = each((1.0, 0.0), (0.45, 0.45), (0.7, 0.7))
  scene = scene_of([Object {}], [0], camera_at(vec3(0.0, 0.3, 0.7)))
  var editor = Editor.new(scene, Options { snap: Snap { move: step } })
  expect editor.drag(:move_z, 0.0, each(-900.0, -2000.0)).readout
    == :moved(vec3(0.0, 0.0, expected))
  expect editor.origin(0) == vec3(0.0, 0.0, expected)
}

test "nor is a step that would land level with the camera" {
  camera = camera_at(vec3(0.0, 0.0, 0.3 + each(0.0, 1e-12)))
  scene = scene_of([object_at(0.0, -0.1, 0.0)], [0], camera)
  var editor = Editor.new(scene, Options { snap: Snap { move: 0.1 } })
  expect editor.drag(:move_z, 0.0, -2000.0).readout == :moved(vec3(0.0, 0.0, 0.2))
}

test "a pointer so far off that rounding could take the pivot past the camera is refused" {
  var editor = Editor.new(scene_of([Object {}], [0], camera_at(vec3(0.0, 0.3, 0.7))))
  expect editor.drag(:move_z, 0.0, -1e20) fails :too_far
}

test "a small move's label has enough places to show it" {
  (height, pixels, label) = each(
    (0.006, 40.0, "x 0.0004, y 0, z 0"),
    (0.06, 123.456, "x 0.0123, y 0, z 0"),
    (6.0, 123.456, "x 1.235, y 0, z 0"),
  )

  camera = camera_at(vec3(0.0, 0.0, 10.0), :orthographic(height))
  var editor = Editor.new(scene_of([Object {}], [0], camera))
  expect label_of(editor.drag(:move_x, pixels, 0.0)) == label
}

test "without perspective, an object that's behind the camera can be moved, and snaps" {
  scene = scene_of([object_at(0.0, 0.0, 20.0)], [0])
  var editor = Editor.new(scene, Options { snap: Snap { move: 0.5 } })
  _ = editor.send(:press(vec2(480.0, 300.0)))
  _ = editor.send(:release(vec2(560.0, 300.0)))
  expect editor.origin(0) == vec3(1.0, 0.0, 20.0)
}
