import handles { Handle, Object, Options, Snap, Transform }
import vectors { vec2, vec3 }

import ../src/helpers {
  camera_at, corner_camera, is_near, object_at, scene_of, to_five_places, turn,
}
import ./editor { Editor, label_of, skewed_editor }

const scale = Options { tool: :scale }

test "pulling a knob twice as far out doubles the object along its axes" {
  (handle, travel, expected) = each(
    (Handle.scale_x, vec2(100.0, 30.0), vec3(2.0, 2.0, -3.0)),
    (Handle.scale_xy, vec2(42.0, 42.0), vec3(2.0, 4.0, -3.0)),
    (Handle.scale_all, vec2(100.0, 0.0), vec3(2.0, 4.0, -6.0)),
    (Handle.scale_all, vec2(0.0, 100.0), vec3(2.0, 4.0, -6.0)),
  )

  transform = Transform { position: vec3(1.0, 1.0, 1.0), scale: vec3(1.0, 2.0, -3.0) }
  var editor = Editor.new(scene_of([Object { transform }], [0]), scale)
  _ = editor.drag(handle, travel.x, travel.y)
  expect is_near(editor.transform(0).scale, expected) and editor.origin(0) == transform.position
}

test "an arrow is no touchier at its root than at its tip" {
  var editor = Editor.new(scene_of([Object {}], [0]), scale)
  start = vec2(each(413.0, 500.0), 300.0)
  expect editor.send(:press(start)).handle == :scale_x
  expect label_of(editor.send(:move(start + vec2(50.0, 0.0)))) == "x 1.5×, y 1×, z 1×"
}

test "dragging through the pivot doesn't flatten or mirror the object" {
  var editor = Editor.new(scene_of([Object {}], [0]), scale)
  _ = editor.drag(:scale_y, 0.0, each(-100.0, -400.0))
  expect editor.transform(0).scale == vec3(1.0, 0.01, 1.0)
}

test "snapping steps the factor, and stops at the last step over 0" {
  (right, expected) = each((12.0, 1.0), (40.0, 1.5), (-400.0, 0.25))
  var editor =
    Editor.new(scene_of([Object {}], [0]), Options { ..scale, snap: Snap { scale: 0.25 } })
  _ = editor.drag(:scale_x, right, 0.0)
  expect editor.transform(0).scale == vec3(expected, 1.0, 1.0)
}

test "a world axis stretches whichever of the object's axes lies along it" {
  transform = Transform { rotation: turn(0.0, 0.0, 90.0) }
  var editor = Editor.new(scene_of([Object { transform }], [0]), scale)
  _ = editor.drag(:scale_x, 200.0, 0.0)
  expect editor.transform(0) == Transform { ..transform, scale: vec3(1.0, 3.0, 1.0) }
}

test "a world axis between two of the object's axes stretches both, without skewing it" {
  transform = Transform { rotation: turn(0.0, 0.0, 45.0) }
  var editor = Editor.new(scene_of([Object { transform }], [0]), scale)
  _ = editor.drag(:scale_x, 600.0, 0.0)

  // The diagonal (1, 1) becomes (7, 1), which is 5 times as long.
  expect is_near(editor.transform(0).scale, vec3(5.0, 5.0, 1.0))
  expect editor.transform(0).rotation == transform.rotation
}

test "a local arrow changes just its own scale, even in an unevenly scaled parent" {
  parent = Object { transform: Transform { scale: vec3(1.0, 2.0, -1.5) } }
  child = Object { transform: Transform { rotation: turn(25.0, 10.0, 30.0) }, parent: 0 }
  var editor =
    Editor.new(scene_of([parent, child], [1], corner_camera()), Options { ..scale, axes: :local })
  some(:scaled(by)) = editor.drag(:scale_y, 10.0, 70.0).readout else panic("it's a scaling")
  expect by.y != 1.0 and editor.transform(1).scale == vec3(1.0, by.y, 1.0)
}

test "several objects spread from their shared pivot, and a selected child grows once" {
  objects = [object_at(1.0, 1.0, 0.0), object_at(-1.0, -1.0, 0.0), object_at(1.0, 0.0, 0.0, 0)]
  var editor = Editor.new(scene_of(objects, [0, 1, 2]), scale)
  _ = editor.drag(:scale_x, 100.0, 0.0)
  expect editor.origin(1) == vec3(-2.0, -1.0, 0.0) and editor.origin(2) == vec3(4.0, 1.0, 0.0)
  expect editor.scene.world(2).linear.x == vec3(2.0, 0.0, 0.0)
}

test "the held knob follows the pointer" {
  var editor = Editor.new(scene_of([Object {}], [0]), scale)
  _ = editor.send(:press(vec2(500.0, 300.0)))
  _ = editor.send(:move(vec2(580.0, 300.0)))
  expect editor.gizmo.shapes(editor.scene)[0].points.last() == vec2(580.0, 300.0)
}

test "a factor that's too large to apply is refused" {
  var editor = Editor.new(scene_of([Object {}], [0]), scale)
  expect editor.drag(:scale_y, 0.0, 1e200) fails :too_far
}

test "shrinking again and again is refused before it would flatten the object" {
  transform = Transform { scale: vec3(1.0, each(1.0, -1.0), 0.0) }
  var editor = Editor.new(scene_of([Object { transform }], [0]), scale)
  for _ in 0..161 { _ = editor.drag(:scale_y, 0.0, -400.0) }
  expect editor.drag(:scale_y, 0.0, -400.0) fails :too_far
  expect editor.transform(0).scale.y * transform.scale.y > 0.0
}

test "snapping reaches the least factor when that's a whole step, and stays on a step when it isn't" {
  (least_factor, step, expected) = each((0.05, 0.05, 0.05), (0.8, 0.2, 0.8), (1e-20, 0.25, 0.25))
  options = Options { ..scale, least_factor, snap: Snap { scale: step } }
  var editor = Editor.new(scene_of([Object {}], [0]), options)
  _ = editor.drag(:scale_x, -400.0, 0.0)
  expect editor.transform(0).scale.x.is_near(expected, 1e-12)
}

test "scaling a group along a skewed member's axes doesn't throw the others about" {
  var editor = skewed_editor(:scale, [3, 2], camera: camera_at(vec3(0.0, 0.0, 10.0)))
  response = editor.drag(:scale_x, 10.0, 0.0)
  expect label_of(response) == "x 1.1×, y 1×, z 1×"
  expect to_five_places(editor.origin(3)) == vec3(0.001, 2.00001, 0.0)
  expect to_five_places(editor.transform(3).scale) == vec3(1.09999, 1.00001, 1.0)
  expect to_five_places(editor.transform(2).scale) == vec3(1.1, 1.09996, 1.0)
  expect response.is_approximate
}

test "a skewed object that's held alone is scaled along its own edges" {
  var editor = skewed_editor(:scale, [2], camera: camera_at(vec3(0.0, 0.0, 10.0)))
  response = editor.drag(:scale_x, 10.0, 0.0)
  expect label_of(response) == "x 1.1×, y 1×, z 1×"
  expect editor.transform(2).scale == vec3(1.1, 1.0, 1.0) and not response.is_approximate
}
