import handles { Camera, Event, Handle, Object, Options, Pivot, Quat, Transform }
import vectors { vec2, vec3 }

import ./editor { Editor }
import ../src/helpers { camera_at, corner_camera, object_at, scene_of, turn }

const on_arrow = vec2(450.0, 300.0)
const on_nothing = vec2(100.0, 100.0)

// Two selected objects, whose numbers wouldn't survive a trip through the world's space and back.
fn awkward_editor(handle: Handle) -> Editor {
  parent = Transform { rotation: turn(3.0, 5.0, -7.0), scale: vec3(0.9, 1.0, 1.1) }
  child = Transform { position: vec3(0.1, -0.0, 0.7), rotation: turn(1.0, 2.0, 3.0) }
  objects = [
    Object { transform: parent },
    Object { transform: child, parent: 0 },
    object_at(-0.0, 0.3, 0.0),
  ]
  point = vec3(0.3, -0.0, 0.1)
  pivot = each(Pivot.mean, Pivot.last, Pivot.each, Pivot.point(point, 0), Pivot.point(point, 1))
  options = Options { tool: handle.tool, axes: each(:world, :local), pivot }
  Editor.new(scene_of(objects, [2, 1], corner_camera()), options)
}

test "grabbing a handle and letting go changes nothing" {
  handle = each(Handle.all)
  var editor = awkward_editor(handle)
  before = editor.bits()
  pointer = editor.grab(handle)
  for event in [Event.move(pointer), :release(pointer)] {
    _ = editor.send(event)
    expect editor.bits() == before
  }
}

test "canceling restores every bit, even after a second press" {
  handle = each(Handle.all)
  var editor = awkward_editor(handle)
  before = editor.bits()
  pointer = editor.grab(handle) + vec2(31.0, 17.0)
  _ = editor.send(:move(pointer))
  expect editor.bits() != before
  expect editor.send(:press(pointer)).phase == :dragging
  expect editor.send(:cancel).phase == :canceled
  expect editor.bits() == before and not editor.gizmo.is_dragging()
}

test "each event says whether the handles used it" {
  var editor = Editor.new(scene_of([Object {}], [0]))
  for event in [Event.move(on_nothing), :press(on_nothing), :release(on_arrow), :cancel] {
    expect editor.send(event).phase == :ignored
  }

  expect editor.send(:move(on_arrow)).phase == :hovering
  expect editor.send(:press(on_arrow)).phase == :grabbed
  expect editor.send(:move(on_nothing)).phase == :dragging
  expect editor.send(:release(on_nothing)).phase == :finished
  expect editor.send(:cancel).phase == :ignored
}

test "there are no handles with nothing selected, or behind the camera" {
  camera = camera_at(vec3(0.0, 0.0, 10.0))
  var editor = Editor.new(scene_of([object_at(0.0, 0.0, 11.0)], each([], [0]), camera))
  expect editor.gizmo.shapes(editor.scene).is_empty()
  expect editor.send(:press(vec2(400.0, 300.0))).phase == :ignored
}

test "there are no handles on an object that's all but level with the camera" {
  camera = camera_at(vec3(0.0, 0.0, 10.0), :perspective(170.0))
  editor = Editor.new(scene_of([object_at(5.0, 0.0, 10.0 - 1e-12)], [0], camera))
  expect editor.gizmo.shapes(editor.scene).is_empty()
}

test "the handles keep their shape at a zoom where their length in the world would overflow" {
  camera = camera_at(vec3(0.0, 0.0, 10.0), :orthographic(F64.max_value()))
  editor = Editor.new(scene_of([Object {}], [0], camera), Options { size: 1000.0 })
  expect editor.gizmo.shapes(editor.scene)[1].points[0] == vec2(1400.0, 300.0)
}

test "a drag keeps the camera and the selection that it began with" {
  var editor = Editor.new(scene_of([Object {}, Object {}], [0, 1]))
  _ = editor.send(:press(on_arrow))
  editor.scene = scene_of([Object {}], [7], corner_camera())
  _ = editor.send(:move(on_arrow + vec2(100.0, 0.0)))
  expect editor.origin(0) == vec3(1.0, 0.0, 0.0) and editor.scene.objects.size == 1
}

test "a pointer that's out of range is refused, and the drag goes on" {
  camera = camera_at(vec3(0.0, 0.0, 10.0), :orthographic(1e100))
  var editor = Editor.new(scene_of([Object {}], [0], camera))
  _ = editor.send(:press(on_arrow))
  expect editor.send(:move(vec2(F64.nan(), 0.0))) fails :not_finite
  expect editor.send(:release(vec2(1e300, 0.0))) fails :too_far
  expect editor.send(:release(on_arrow)).phase == :finished
  expect editor.transform(0) == Transform {}
}

fn highlighted(editor: Editor) -> Set<Handle> {
  shapes = editor.gizmo.shapes(editor.scene)
  Set.of(shapes.filter(shape => shape.color != shape.handle.color).map(shape => shape.handle))
}

test "the handle under the pointer is highlighted, until it leaves or there's a cancel" {
  var editor = Editor.new(scene_of([Object {}], [0]))
  _ = editor.send(:move(on_arrow))
  expect highlighted(editor) == Set.of([Handle.move_x])

  if each(true, false) {
    _ = editor.send(:cancel)
  } else {
    editor.scene.objects[0] = object_at(2.0, 2.0, 0.0)
  }

  expect highlighted(editor).is_empty()
}

test "only the held handle is drawn, and it stays when the drag brings it end-on" {
  var editor = Editor.new(scene_of([Object {}], [0], camera_at(vec3(0.0, 2.0, 10.0))))
  pointer = editor.grab(:move_z) - vec2(0.0, 500.0)
  _ = editor.send(:move(pointer))
  shapes = editor.gizmo.shapes(editor.scene)
  expect not shapes.is_empty() and shapes.all(shape => shape.handle == :move_z)
  expect editor.scene.camera.project(editor.origin(0)) == shapes[0].points.last()

  _ = editor.send(:release(pointer))
  expect editor.gizmo.shapes(editor.scene).all(shape => shape.handle != :move_z)
}

test "a drag can be finished after the camera has turned its back on it" {
  var editor = Editor.new(scene_of([Object {}], [0]))
  _ = editor.send(:press(vec2(480.0, 300.0)))
  (eye, behind) = (vec3(0.0, 0.0, 10.0), vec3(0.0, 0.0, 20.0))
  editor.scene.camera = Camera.look_at(eye, behind, :perspective(60.0), vec2(800.0, 600.0))
  expect editor.gizmo.shapes(editor.scene).is_empty()
  expect editor.send(:release(vec2(580.0, 300.0))).phase == :finished
  expect editor.origin(0) == vec3(1.0, 0.0, 0.0)
}

test "with nothing held, a broken scene fails a move, and a release or a cancel is ignored" {
  unturned = Transform { rotation: Quat { parts: [0.0; 4] } }
  flat = Object { transform: Transform { scale: vec3(1.0, 0.0, 1.0) } }
  (object, message) = each(
    (none, "there's no object 1"),
    (some(Object { parent: 1 }), "object 1 is its own ancestor"),
    (
      some(Object { transform: unturned }),
      "object 1 has a transform that isn't finite, or a rotation of all zeros",
    ),
    (
      some(Object { parent: 0 }),
      "object 1 can't be moved freely, since an ancestor's scale flattens it",
    ),
  )

  var editor = Editor.new(scene_of([flat], [1]))
  if object is some(broken) { editor.scene.objects[1] = broken }
  pointer = vec2(480.0, 300.0)
  answer = "{editor.send(:move(pointer)).phase}" catch e { "{e}" }
  expect answer == message
  expect editor.send(each(Event.release(pointer), :cancel)).phase == :ignored
}
