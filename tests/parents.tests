// Checks what a drag does when the caller edits the scene in the middle of it.

import handles { Object, Options, Snap }
import vectors { vec2, vec3 }

import ../src/helpers { camera_at, object_at, scene_of }
import ./editor { Editor }

// It's a unit at the origin's depth.
const step_right = vec2(52.0, 0.0)

fn stepping_editor(objects: [Object], selected: [Int]) -> Editor {
  scene = scene_of(objects, selected, camera_at(vec3(0.0, 0.0, 10.0)))
  Editor.new(scene, Options { snap: Snap { move: 1.0 } })
}

test "a drag fails while one held object is under another, and goes on once it's put back" {
  var editor = stepping_editor([Object {}, Object {}, object_at(0.0, 2.0, 0.0)], [1, 2])
  pointer = editor.grab(:move_x) + step_right
  editor.scene.objects[2].parent = 1
  expect editor.send(:move(pointer)) fails :bad_transform(2)
  expect editor.send(:release(pointer)) fails :bad_transform(2)

  editor.scene.objects[2].parent = none
  expect editor.send(:move(pointer)).readout is some(readout) and "{readout}" == "x 1, y 0, z 0"
  expect editor.origin(2) == vec3(1.0, 2.0, 0.0)
}

test "a drag fails when an ancestor gets a new parent, and can still be canceled" {
  objects = [Object {}, object_at(0.1, 0.0, 0.0), Object {}, object_at(-0.0, 0.7, 0.0, 2)]
  var editor = stepping_editor(objects, [1, 3])
  before = editor.bits()
  pointer = editor.grab(:move_x) + step_right
  _ = editor.send(:move(pointer))
  expect editor.bits() != before

  editor.scene.objects[2].parent = 1
  expect editor.send(:move(pointer + step_right)) fails :bad_transform(2)
  expect editor.send(:cancel).phase == :canceled and editor.bits() == before
}
