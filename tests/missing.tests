// Checks what the tools do while the object that holds the pivot isn't in the scene.

import handles { Event, Object, Options, Pivot, PivotChange, Tool, Transform, Vec3 }
import random
import vectors { vec2, vec3 }

import ../src/helpers { is_near, object_at, scene_of }
import ./editor { Editor, label_of, random_editor }
import ./scenes { in_cube, object_count, random_snap }

const hinge = Pivot.point(vec3(-0.5, 0.0, 0.0), 1)
const on_arrow = vec2(480.0, 300.0)

fn without_door(tool: Tool) -> Editor {
  var scene = scene_of([], [2, 3])
  scene.objects[2] = object_at(-1.0, 0.0, 0.0)
  scene.objects[3] = object_at(1.0, 0.0, 0.0)
  Editor.new(scene, Options { tool, pivot: hinge })
}

fn Editor.has_pair_at(self, first: Vec3, second: Vec3) -> Bool {
  is_near(@origin(2), first) and is_near(@origin(3), second)
}

test "every tool's handles sit at the mean, and can be hovered over" {
  var editor = without_door(each(Tool.all))
  expect editor.has_handles_at(vec2(400.0, 300.0))
  expect editor.send(:move(vec2(500.0, 300.0))).phase == :hovering
}

test "moving and scaling go by the mean" {
  (tool, first) = each((Tool.move, 0.0), (Tool.scale, -2.0))
  var editor = without_door(tool)
  _ = editor.send(:press(on_arrow))
  _ = editor.send(:release(vec2(580.0, 300.0)))
  expect editor.has_pair_at(vec3(first, 0.0, 0.0), vec3(2.0, 0.0, 0.0))
  expect editor.gizmo.options.pivot == hinge
}

test "a turn goes around the mean, even if the door returns midway" {
  var editor = without_door(:rotate)
  _ = editor.send(:press(vec2(520.0, 300.0)))
  if each(false, true) { editor.scene.objects[1] = object_at(2.0, 0.0, 0.0) }
  _ = editor.send(:release(vec2(400.0, 180.0)))
  expect editor.has_pair_at(vec3(0.0, -1.0, 0.0), vec3(0.0, 1.0, 0.0))
}

test "the hinge applies again once its door is back" {
  var editor = without_door(:rotate)
  _ = editor.send(:move(on_arrow))
  editor.scene.objects[1] = object_at(2.0, 0.0, 0.0)
  expect editor.has_handles_at(vec2(550.0, 300.0))
  _ = editor.quarter_turn(:rotate_view)
  expect editor.has_pair_at(vec3(1.5, -2.5, 0.0), vec3(1.5, -0.5, 0.0))
}

test "placing starts from the mean, and gives the old point back if it comes to nothing" {
  var editor = without_door(:place)
  _ = editor.send(:press(on_arrow))
  moved = editor.send(:move(vec2(530.0, 300.0)))
  expect label_of(moved) == "x 0.5, y 0, z 0"
  expect moved.pivot == PivotChange { before: hinge, after: :point(vec3(-0.5, 0.0, 0.0), 3) }

  back = editor.send(each(Event.move(on_arrow), :release(on_arrow), :cancel))
  expect back.pivot == PivotChange { before: hinge, after: hinge }
}

test "a door whose parent is missing is still refused, and so is a missing door that's selected" {
  var editor = without_door(each(Tool.all))
  editor.scene.selected.push(1)
  expect editor.send(:press(on_arrow)) fails :unknown_object(1)

  editor.scene.selected = [2, 3]
  editor.scene.objects[1] = object_at(2.0, 0.0, 0.0, 9)
  expect editor.send(:press(on_arrow)) fails :unknown_object(9)
}

test "every shape and response is as with Mean, but for the pivot that's kept" (
  seed: u32,
  tool: Tool,
) {
  var rng = random.new(seed)
  var with_mean = random_editor(edit rng, tool)
  with_mean.gizmo.options.snap = random_snap(edit rng)
  point = Pivot.point(in_cube(edit rng, 2.0), object_count)
  var editor = copy with_mean
  editor.gizmo.options.pivot = point

  var trial = copy with_mean
  pointer = trial.grab_any(edit rng)
  away = pointer + in_cube(edit rng, 300.0).xy()
  last = [Event.release(away), :release(pointer), :cancel][rng.below(3)]
  for event in [Event.move(pointer), :press(pointer), :move(away), :move(pointer), last] {
    expect editor.gizmo.shapes(editor.scene) == with_mean.gizmo.shapes(with_mean.scene)
    var expected = with_mean.send(event)
    expected.pivot = expected.pivot.map(change => {
      PivotChange { before: point, after: if change.after == :mean { point } else { change.after } }
    })

    expect editor.send(event) == expected

    // The object may come and go during the drag.
    _ = editor.scene.objects.swap_remove(object_count)
    if editor.gizmo.is_dragging() and rng.below(2) == 0 {
      editor.scene.objects[object_count] = object_at(1.0, 2.0, 3.0)
    }
  }

  placed = with_mean.gizmo.options.pivot
  expect editor.gizmo.options.pivot == if placed == :mean { point } else { placed }
}

test "placing still gives a point in the door's space if the door is deleted midway" {
  door = Object {
    transform: Transform { position: vec3(2.0, 0.0, 0.0), scale: vec3(2.0, 1.0, 1.0) },
  }

  scene = scene_of([Object {}, door, Object {}], [2])
  var editor = Editor.new(scene, Options { tool: :place, pivot: hinge })
  _ = editor.send(:press(vec2(580.0, 300.0)))
  _ = editor.scene.objects.swap_remove(1)
  response = editor.send(:release(vec2(680.0, 300.0)))
  expect label_of(response) == "x 1, y 0, z 0" and response.pivot?.after == :point(Vec3.zero(), 1)
  expect editor.has_handles_at(vec2(400.0, 300.0))

  editor.scene.objects[1] = door
  expect editor.has_handles_at(vec2(600.0, 300.0))
}
