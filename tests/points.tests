// Checks a pivot that's a given point, whether that's attached or loose.

import handles { Object, Options, Pivot, Point, Quat, Tool, Transform, Vec3 }
import vectors { vec2, vec3 }

import ../src/helpers { is_near, object_at, scene_of, to_five_places, turn }
import ./editor { Editor, label_of, skewed_editor }

expect Point.of(vec3(0.0, each(F64.nan(), F64.infinity(), -F64.infinity()), 0.0)) is none

test "a door swings on its hinge, and a drag keeps the pivot that it began with" {
  door = Transform { position: vec3(2.0, -0.0, 0.0), scale: vec3(2.0, 1.0, 1.0) }
  options = Options { tool: :rotate, pivot: :point(vec3(-0.5, 0.0, 0.0), 0) }
  var editor = Editor.new(scene_of([Object { transform: door }], [0]), options)
  (_, transforms) = editor.bits()
  expect editor.has_handles_at(vec2(500.0, 300.0))
  expect editor.send(:press(vec2(600.0, 300.0))).handle == :rotate_z
  expect label_of(editor.send(:move(vec2(500.0, 200.0)))) == "90°"
  expect is_near(editor.origin(0), vec3(1.0, 1.0, 0.0))

  editor.gizmo.options.pivot = :mean
  for quarters in 2..=8 {
    (x, y) = [(1.0, 0.0), (0.0, 1.0), (-1.0, 0.0), (0.0, -1.0)][quarters % 4]
    response = editor.send(:move(vec2(500.0, 300.0) + vec2(x, -y) * 100.0))
    expect label_of(response) == "{90 * quarters}°"
    expect is_near(editor.origin(0), vec3(1.0 + x, y, 0.0))
  }

  expect editor.bits() == (:mean, transforms)
}

test "an approximate turn keeps an attached point still, and takes an origin around a loose one" {
  (pivot, is_attached) = each(
    (Pivot.point(vec3(-1.0, 0.0, 0.0), 2), true),
    (Pivot.point(Vec3.zero(), 3), true),
    (Pivot.point(Vec3.zero(), none), false),
    (Pivot.point(Vec3.zero(), 1), false),
  )

  uneven = Object { transform: Transform { scale: vec3(1.0, 3.0, 1.0) } }
  objects = [Object {}, uneven, object_at(1.0, 0.0, 0.0, 1), object_at(-1.0, 0.0, 0.0, 2)]
  var editor = Editor.new(scene_of(objects, [2]), Options { tool: :rotate, pivot })
  response = editor.quarter_turn(:rotate_z)
  expect label_of(response) == "90°" and response.is_approximate
  expect to_five_places(editor.transform(2).position)
    == vec3(0.0, if is_attached { 1.0 } else { 0.33333 }, 0.0)
  expect is_near(editor.origin(3), Vec3.zero()) == is_attached
}

test "an approximate stretch keeps an attached point still, and the others spread from it" {
  turned = Object { transform: Transform { rotation: turn(0.0, 0.0, 45.0) } }
  scene = scene_of([Object {}, turned, object_at(2.0, 0.0, 0.0)], [1, 2])
  point = vec3(1.0, 0.0, 0.0)
  var editor = Editor.new(scene, Options { tool: :scale, pivot: :point(point, 1) })
  response = editor.drag(:scale_x, 100.0, 0.0)
  expect label_of(response) == "x 2×, y 1×, z 1×" and response.is_approximate
  expect to_five_places(editor.origin(1)) == vec3(-0.41093, -0.41093, 0.0)
  expect to_five_places(editor.transform(1).scale) == vec3(1.58114, 1.58114, 1.0)
  expect to_five_places(editor.origin(2)) == vec3(3.29289, 0.0, 0.0)
  expect to_five_places(editor.transform(2).scale) == vec3(2.0, 1.0, 1.0)
  expect to_five_places(editor.scene.world(1).transform_point(point)) == vec3(0.70711, 0.70711, 0.0)
}

test "a point stays still on an object that's flat, or under one" {
  sheet = Object { transform: Transform { scale: vec3(2.0, 0.0, 1.0) } }
  pivot = each(Pivot.point(vec3(0.5, 7.0, 0.0), 0), Pivot.point(vec3(-0.5, 7.0, 0.0), 1))
  scene = scene_of([sheet, object_at(1.0, 0.0, 0.0, 0)], [0])
  var editor = Editor.new(scene, Options { tool: :rotate, pivot })
  _ = editor.quarter_turn(:rotate_z)
  expect is_near(editor.origin(0), vec3(1.0, -1.0, 0.0))
}

const overhead = Pivot.point(vec3(0.0, 2.0, 0.0), none)

test "with a loose point the move tool uses Mean, and the others sit at it on squared-up axes" {
  tool = each(Tool.all)
  var editor = skewed_editor(tool, [2], overhead)
  shapes = editor.gizmo.shapes(editor.scene)
  if tool == :move {
    expect editor.has_handles_at(vec2(400.0, 300.0))
    editor.gizmo.options.pivot = :mean
  } else {
    expect editor.has_handles_at(vec2(400.0, 100.0))
    editor.scene.selected = [0, 2]
  }

  expect editor.gizmo.shapes(editor.scene) == shapes
}

test "scaling a skewed object about a loose point doesn't throw it about" {
  var editor = skewed_editor(:scale, [2], overhead)
  response = editor.drag(:scale_x, 10.0, 0.0)
  expect label_of(response) == "x 1.1×, y 1×, z 1×" and response.is_approximate
  expect to_five_places(editor.origin(2)) == vec3(-0.002, -0.00002, 0.0)
  expect to_five_places(editor.transform(2).scale) == vec3(1.1, 1.09996, 1.0)
}

test "a skewed object is scaled along its own edges about an attached point" {
  var editor = skewed_editor(:scale, [2], :point(vec3(0.1, 0.0, 0.0), 2))
  response = editor.drag(:scale_x, 10.0, 0.0)
  expect label_of(response) == "x 1.1×, y 1×, z 1×" and not response.is_approximate
  expect to_five_places(editor.origin(2)) == vec3(-0.07071, -0.00071, 0.0)
  expect editor.transform(2).scale == vec3(1.1, 1.0, 1.0)
}

test "a point's object that's broken or lacks an ancestor is refused, if anything is selected" {
  options = Options { tool: each(Tool.all), pivot: :point(Vec3.zero(), 9) }
  var editor = Editor.new(scene_of([Object {}, Object {}], [1]), options)
  press = handles.Event.press(vec2(500.0, 300.0))
  editor.scene.objects[9] = Object { parent: 8 }
  expect editor.send(press) fails :unknown_object(8)
  expect editor.gizmo.shapes(editor.scene) fails :unknown_object(8)

  editor.scene.objects[9] = Object { parent: 9 }
  expect editor.send(press) fails :parent_cycle(9)
  editor.scene.objects[9] = Object { transform: Transform { rotation: Quat { parts: [0.0; 4] } } }
  expect editor.send(press) fails :bad_transform(9)

  editor.scene.selected = []
  expect editor.send(press).phase == :ignored and editor.gizmo.shapes(editor.scene).is_empty()
}

test "a drag goes on about the same place when the point's object is deleted or gets a new parent" {
  var scene = scene_of([Object {}, Object {}], [1])
  scene.objects[9] = object_at(1.0, 0.0, 0.0, each(none, 1))
  var editor = Editor.new(scene, Options { tool: :rotate, pivot: :point(Vec3.zero(), 9) })
  _ = editor.send(:press(vec2(600.0, 300.0)))
  if each(true, false) {
    _ = editor.scene.objects.swap_remove(9)
  } else {
    editor.scene.objects[9].parent = 0
  }

  _ = editor.send(:move(vec2(500.0, 200.0)))
  expect is_near(editor.origin(1), vec3(1.0, -1.0, 0.0))

  editor.scene.objects[1].parent = 0
  expect editor.send(:move(vec2(500.0, 200.0))) fails :changed_parent(1)
}

test "a point that's too far off for the world's numbers has no handles" {
  huge = Object { transform: Transform { scale: vec3(1.0, 1.0, 1e200) } }
  options = Options { tool: each(Tool.all), pivot: :point(vec3(0.0, 0.0, 1e200), 0) }
  editor = Editor.new(scene_of([huge], [0]), options)
  expect editor.gizmo.shapes(editor.scene).is_empty()
}

test "keeping an attached point still may take a skewed object a long way" {
  point = vec3(1.0, 1.0, 0.0) * 200.0.sqrt()
  var editor = skewed_editor(:scale, [2], :point(point, 2))
  expect not editor.drag(:scale_x, 10.0, 0.0).is_approximate
  expect is_near(editor.origin(2), vec3(-10.0, -0.1, 0.0))
  expect is_near(editor.scene.world(2).transform_point(point), vec3(0.0, 2.0, 0.0))
}
