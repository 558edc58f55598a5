// Checks what a drag does when the caller edits the scene in the middle of it.

import handles { BadScene, Event, Object, Options, Scene, Snap, Tool }
import random { Rng }
import vectors { vec2, vec3 }

import ../src/helpers { camera_at, object_at, scene_of }
import ./editor { Editor, label_of, random_editor }
import ./model { line_of, tops_of }
import ./scenes { in_cube, object_count }

// It's a unit at the origin's depth.
const step_right = vec2(52.0, 0.0)

fn stepping_editor(objects: [Object], selected: [Int]) -> Editor {
  scene = scene_of(objects, selected, camera_at(vec3(0.0, 0.0, 10.0)))
  Editor.new(scene, Options { snap: Snap { move: 1.0 } })
}

test "a drag fails while one held object is under another, and goes on once it's put back" {
  var editor = stepping_editor([Object {}, Object {}, object_at(0.0, 2.0, 0.0)], [1, 2])
  pointer = editor.grab(:move_x) + step_right
  editor.scene.objects[2].parent = 1
  expect editor.send(:move(pointer)) fails :changed_parent(2)
  expect editor.send(:release(pointer)) fails :changed_parent(2)

  editor.scene.objects[2].parent = none
  expect label_of(editor.send(:move(pointer))) == "x 1, y 0, z 0"
  expect editor.origin(2) == vec3(1.0, 2.0, 0.0)
}

test "a drag fails when an ancestor gets a new parent, and can still be canceled" {
  objects = [Object {}, object_at(0.1, 0.0, 0.0), Object {}, object_at(-0.0, 0.7, 0.0, 2)]
  var editor = stepping_editor(objects, [1, 3])
  before = editor.bits()
  pointer = editor.grab(:move_x) + step_right
  _ = editor.send(:move(pointer))
  expect editor.bits() != before

  editor.scene.objects[2].parent = 1
  expect editor.send(:move(pointer + step_right)) fails :changed_parent(2)
  expect editor.send(:cancel).phase == :canceled and editor.bits() == before
}

test "losing a parent counts, and the failure's message names the object" {
  var editor = stepping_editor([Object {}, Object { parent: 0 }], [1])
  pointer = editor.grab(:move_x)
  editor.scene.objects[1].parent = none
  message = "{editor.send(:move(pointer)).phase}" catch e { "{e}" }
  expect message == "object 1's parent has changed since the drag began"
}

// A new parent may be the object itself, one of its descendants, or no object at all.
fn edit_at_random(edit rng: Rng, edit scene: Scene, start: Scene) {
  id = rng.below(object_count)
  edit object = scene.objects.get_or_insert(id, start.objects[id])
  match rng.below(8) {
    0 | 1 => object.parent = rng.below(object_count + 1)
    2 => object.parent = none
    3 => object.transform.position = in_cube(edit rng, 1.0)
    4 => _ = scene.objects.swap_remove(id)
    5 => scene.selected = [id]
    else => for other, edit each_object in scene.objects {
      each_object.parent = start.objects[other].parent
    }
  }
}

test "a drag fails just when a held object or an ancestor has another parent, and is otherwise unmoved by edits" (
  seed: u32,
  tool: Tool,
) {
  var rng = random.new(seed)
  var editor = random_editor(edit rng, tool)
  start = editor.scene
  watched = tops_of(start).flat_map(id => line_of(start, id))
  pointer = editor.grab_any(edit rng)
  var undisturbed = copy editor
  for left in reverse 0..20 {
    edit_at_random(edit rng, edit editor.scene, start)
    moved = watched.filter(id => {
      editor.scene.objects.get(id) is some(object) and object.parent != start.objects[id].parent
    })

    position = pointer + in_cube(edit rng, 300.0).xy()
    event: Event = if left == 0 { :release(position) } else { :move(position) }
    response = editor.send(event) catch BadScene(reason) {
      expect reason is :changed_parent(id) and moved.has(id)
      continue
    }

    expect moved.is_empty() and response == undisturbed.send(event)
    for change in response.changes {
      expect editor.scene.objects.get(change.id)?.transform is none
        or editor.transform(change.id) == change.after
    }
  }
}
