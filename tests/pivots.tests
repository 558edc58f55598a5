// Checks where each kind of pivot puts the handles, and what turns and scales about it.

import handles { Axes, Handle, Object, Options, Pivot, Quat, Tool, Transform }
import vectors { vec2, vec3 }

import ../src/helpers { is_near, object_at, scene_of, to_five_places, turn }
import ./editor { Editor, label_of }

// Objects 1 and 2 are selected, in that order.
fn pair(first_rotation: Quat, options: Options) -> Editor {
  first = Transform { position: vec3(-2.0, -0.0, 0.0), rotation: first_rotation }
  objects = [Object {}, Object { transform: first }, object_at(1.0, 0.0, 0.0)]
  Editor.new(scene_of(objects, [1, 2]), options)
}

test "a pair turns about its mean, its last origin, or each its own" {
  (pivot, center, first, second) = each(
    (Pivot.mean, vec2(350.0, 300.0), vec3(-0.5, -1.5, 0.0), vec3(-0.5, 1.5, 0.0)),
    (Pivot.last, vec2(500.0, 300.0), vec3(1.0, -3.0, 0.0), vec3(1.0, 0.0, 0.0)),
    (Pivot.each, vec2(500.0, 300.0), vec3(-2.0, 0.0, 0.0), vec3(1.0, 0.0, 0.0)),
  )

  var editor = pair(Quat.identity(), Options { tool: :rotate, pivot })
  expect editor.has_handles_at(center) and label_of(editor.quarter_turn(:rotate_z)) == "90°"
  for (id, origin) in [(1, first), (2, second)] {
    expect is_near(editor.origin(id), origin)
    expect is_near(editor.scene.world(id).linear.x, vec3(0.0, 1.0, 0.0))
  }
}

test "the last object is the last that's held, where it's first listed" {
  objects = [object_at(-1.0, 0.0, 0.0), object_at(1.0, 1.0, 0.0), object_at(0.0, -2.0, 0.0, 0)]
  options = Options { tool: each(Tool.all), pivot: each(:last, :each) }
  expect Editor.new(scene_of(objects, [0, 1, 2, 0]), options).has_handles_at(vec2(500.0, 200.0))
}

test "with Each, local axes stretch an object along its own edges, and world axes don't" {
  (axes, scale) = each((Axes.local, vec3(2.0, 1.0, 1.0)), (Axes.world, vec3(1.58114, 1.58114, 1.0)))
  var editor = pair(turn(0.0, 0.0, 45.0), Options { tool: :scale, axes, pivot: :each })
  response = editor.drag(:scale_x, 100.0, 0.0)
  expect label_of(response) == "x 2×, y 1×, z 1×" and response.is_approximate == (axes == :world)
  expect to_five_places(editor.transform(1).scale) == scale
  expect editor.transform(2).scale == vec3(2.0, 1.0, 1.0)
  expect editor.origin(1) == vec3(-2.0, 0.0, 0.0)
  expect editor.transform(1).position.y.bits() == (-0.0).bits()
}

test "with Each, a move takes them all the same way" {
  var editor = pair(turn(0.0, 0.0, 45.0), Options { axes: :local, pivot: :each })
  _ = editor.drag(:move_x, 100.0, 0.0)
  expect editor.origin(1) == vec3(-1.0, 0.0, 0.0) and editor.origin(2) == vec3(2.0, 0.0, 0.0)
}

test "with Each, a local ring is each object's own, and the outer ring is the same for all" {
  (ring, edge) =
    each((Handle.rotate_z, vec3(0.0, 0.0, 1.0)), (Handle.rotate_view, vec3(0.0, 1.0, 0.0)))
  var editor = pair(turn(90.0, 0.0, 0.0), Options { tool: :rotate, axes: :local, pivot: :each })
  expect not editor.quarter_turn(ring).is_approximate
  expect is_near(editor.scene.world(1).linear.x, edge)
  expect is_near(editor.scene.world(2).linear.x, vec3(0.0, 1.0, 0.0))
}

test "with Each and local axes, an object gets just the factor, however skewed it is" {
  thin = Transform { rotation: turn(20.0, 50.0, -70.0), scale: vec3(1.0, each(0.1, 1e-12), 1.0) }
  child = Object { transform: Transform { rotation: turn(30.0, -40.0, 45.0) }, parent: 0 }
  scene = scene_of([Object { transform: thin }, child, Object {}], [1, 2])
  var editor = Editor.new(scene, Options { tool: :scale, axes: :local, pivot: :each })
  expect not editor.drag(:scale_x, 100.0, 0.0).is_approximate
  expect editor.transform(1).scale == vec3(2.0, 1.0, 1.0)
}
