// Checks that an object in a flattened space is refused, and isn't moved to somewhere wrong.

import handles { Object, Transform }
import vectors { vec2, vec3 }

import ../src/helpers { object_at, scene_of, turn }
import ./editor { Editor }

const on_y_arrow = vec2(400.0, 250.0)

test "a flat ancestor is refused, though rounding in the turns below it leaves a sliver" {
  flat = Transform { rotation: turn(45.0, 45.0, 0.0), scale: vec3(1.0, 0.0, 1.0) }
  objects = [
    Object { transform: flat },
    Object { transform: Transform { rotation: turn(45.0, 0.0, 0.0) }, parent: 0 },
    Object { transform: Transform { rotation: turn(-45.0, 0.0, 0.0) }, parent: 1 },
    Object { parent: 2 },
  ]

  var editor = Editor.new(scene_of(objects, [3]))
  expect editor.send(:press(on_y_arrow)) fails :flat_parent(3)
}

test "an ancestor that's too thin for a position to hold the move is refused" {
  objects = [
    Object { transform: Transform { scale: vec3(1.0, each(1e-16, 1e-20), 1.0) } },
    Object { transform: Transform { rotation: turn(0.0, 0.0, 30.0) }, parent: 0 },
    object_at(0.0, 0.0, 0.0, 1),
  ]

  var editor = Editor.new(scene_of(objects, [2]))
  expect editor.send(:press(on_y_arrow)) fails :flat_parent(2)
}
