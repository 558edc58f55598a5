// Checks the tool that places the pivot.

import handles { Event, Object, Options, Pivot, PivotChange, Response, Snap, Tool, Transform, Vec3 }
import vectors { vec2, vec3 }

import ../src/helpers { camera_at, object_at, scene_of }
import ./editor { Editor, holding, label_of }

const place = Options { tool: :place, snap: Snap { move: 0.5 } }
const on_arrow = vec2(680.0, 300.0)
const a_unit_left = vec2(583.0, 300.0)
const hinge = Pivot.point(vec3(-0.5, 0.0, 0.0), 0)

fn door(scale: Vec3 = vec3(2.0, 1.0, 1.0)) -> Object {
  Object { transform: Transform { position: vec3(2.0, 0.0, 0.0), scale } }
}

fn pivot_after(response: Response) -> Pivot { response.pivot?.after else panic("it's a placing") }

test "placing gives the pivot before and after, and Mean stays Mean unless it's moved" {
  var editor = holding(:place_x, on_arrow, scene_of([door()], [0]), place)
  moved = editor.send(:move(a_unit_left))
  expect label_of(moved) == "x -1, y 0, z 0" and moved.changes.is_empty()
  expect moved.pivot == PivotChange { before: :mean, after: hinge }
  expect editor.send(:press(a_unit_left)).pivot is none

  // The editor has set that pivot by now.
  back = editor.send(each(Event.move(vec2(690.0, 300.0)), :release(vec2(690.0, 300.0)), :cancel))
  expect back.pivot == PivotChange { before: :mean, after: :mean } and back.changes.is_empty()
}

test "a hinge that's been placed follows its door" {
  scene = scene_of([door()], [0])
  var editor =
    holding(:place_x, on_arrow, scene, Options { ..place, pivot: each(:mean, :last, :each) })
  pivot = pivot_after(editor.send(:release(a_unit_left)))
  editor.gizmo.options = Options { pivot }
  expect pivot == hinge and editor.has_handles_at(vec2(500.0, 300.0))
  expect editor.drag(:move_y, 0.0, 100.0).pivot is none
  expect editor.has_handles_at(vec2(500.0, 200.0))
}

test "a point stays in the space that it was given in" {
  (before, after) = each(
    (Pivot.point(vec3(2.0, 0.0, 0.0), none), Pivot.point(vec3(1.0, 0.0, 0.0), none)),
    (Pivot.point(vec3(0.0, 0.0, 0.3), 1), Pivot.point(vec3(0.25, 0.0, 0.3), 1)),
  )

  scene = scene_of([door(), door(vec3(-4.0, 1.0, 0.7))], [0])
  var editor = holding(:place_x, on_arrow, scene, Options { ..place, pivot: before })
  expect editor.send(:release(a_unit_left)).pivot == PivotChange { before, after }
}

test "a flat space gives a point in the world" {
  pivot = each(Pivot.mean, Pivot.point(Vec3.zero(), 0))
  (thickness, is_flat) = each((0.0, true), (1e-13, true), (0.5.powi(37), false))
  scene = scene_of([door(vec3(2.0, thickness, 1.0))], [0])
  var editor = holding(:place_x, on_arrow, scene, Options { ..place, pivot })
  expect pivot_after(editor.send(:move(a_unit_left)))
    == if is_flat { :point(vec3(1.0, 0.0, 0.0), none) } else { hinge }
  expect pivot_after(editor.send(each(Event.move(on_arrow), :cancel))) == pivot
}

test "a space under a flat one is flat, though its own scale gives the volume back" {
  restored = Object { transform: Transform { scale: vec3(1.0, 1e15, 1.0) }, parent: 1 }
  scene = scene_of([door(), door(vec3(1.0, 1e-15, 1.0)), restored], [0])
  var editor =
    holding(:place_x, on_arrow, scene, Options { ..place, pivot: :point(Vec3.zero(), 2) })
  expect pivot_after(editor.send(:move(a_unit_left))) == :point(vec3(1.0, 0.0, 0.0), none)
}

test "placing leaves the caller's edit of a held object alone, even on a cancel" {
  var editor = holding(:place_x, on_arrow, scene_of([door()], [0]), place)
  editor.scene.objects[0] = object_at(5.0, 5.0, 5.0)
  _ = editor.send(each(Event.move(a_unit_left), :release(a_unit_left), :cancel))
  expect editor.scene.objects[0] == object_at(5.0, 5.0, 5.0)
}

test "placing fails while a held object has a new parent" {
  var editor = holding(:place_x, on_arrow, scene_of([door(), Object {}], [0]), place)
  editor.scene.objects[0].parent = 1
  expect editor.send(:move(a_unit_left)) fails :changed_parent(0)
  expect pivot_after(editor.send(:cancel)) == :mean
}

test "a place that a point's numbers can't hold is refused, and the drag goes on" {
  var editor = holding(:place_x, on_arrow, scene_of([door(vec3(1e-50, 1e-50, 1e-50))], [0]), place)
  expect editor.send(:release(vec2(1e300, 300.0))) fails :too_far
  expect pivot_after(editor.send(:release(on_arrow))) == :mean
}

test "the handle follows the pointer while the pivot is placed" {
  var editor = Editor.new(scene_of([door()], [0]), place)
  expect editor.send(:press(vec2(600.0, 300.0))).handle == :place_view
  _ = editor.send(:move(vec2(500.0, 200.0)))
  expect editor.gizmo.shapes(editor.scene)[0].points == [vec2(600.0, 300.0), vec2(500.0, 200.0)]
}

fn center_of(tool: Tool) -> List<List<handles.Vec2>> {
  editor = Editor.new(scene_of([door()], [0]), Options { tool })
  shapes = editor.gizmo.shapes(editor.scene)
  shapes.filter(shape => shape.handle.grip is :center).map(shape => shape.points)
}

test "its center looks like no other tool's" {
  expect center_of(:place) != center_of(each(:move, :scale))
}
