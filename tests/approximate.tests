// Checks that a response says when its objects haven't done just what the readout says.

import handles { Axes, Event, Object, Options, Snap, Tool, Transform, Vec3 }
import random
import vectors { vec2, vec3 }

import ../src/helpers { camera_at, scene_of, turn }
import ./editor { Editor, label_of }
import ./model { warns_rightly }
import ./scenes { in_cube, random_options, random_scene, random_snap, skewed_group }

const on_x = vec2(500.0, 300.0)

// The last object is selected.
fn editor_of(objects: [Object], options: Options) -> Editor {
  Editor.new(scene_of(objects, [objects.size - 1], camera_at(vec3(0.0, 0.0, 10.0))), options)
}

fn turned_box(degrees: F64, scale: Vec3 = vec3(1.0, 1.0, 1.0)) -> Editor {
  transform = Transform { rotation: turn(0.0, 0.0, degrees), scale }
  editor_of([Object { transform }], Options { tool: :scale })
}

test "a stretch is approximate unless it's along one of the object's edges" {
  (degrees, scale, is_approximate) =
    each((45.0, vec3(1.581, 1.581, 1.0), true), (90.0, vec3(1.0, 2.0, 1.0), false))
  var editor = turned_box(degrees)
  response = editor.drag(:scale_x, 100.0, 0.0)
  expect label_of(response) == "x 2×, y 1×, z 1×" and response.is_approximate == is_approximate
  expect editor.transform(0).scale.map(number => number.round_to(3)) == scale
}

test "a turn in an uneven parent is approximate at 45 degrees, and not at 180" {
  parent = Object { transform: Transform { scale: vec3(1.0, 3.0, 1.0) } }
  var editor = editor_of([parent, Object { parent: 0 }], Options { tool: :rotate })
  expect not editor.send(:press(on_x)).is_approximate
  for (pointer, label, is_approximate) in [
    (vec2(500.0, 200.0), "45°", true),
    (vec2(300.0, 300.0), "180°", false),
    (vec2(300.0, 400.0), "225°", true),
    (on_x, "360°", false),
  ] {
    response = editor.send(:move(pointer))
    expect label_of(response) == label and response.is_approximate == is_approximate
  }
}

test "the limit is a thousandth of the exact edge's length, whatever the object's size" {
  // Doubling x turns the y edge by about as much again as the box is turned.
  (radians, is_approximate) = each((0.00099, false), (0.00101, true))
  var editor = turned_box(radians.to_degrees(), vec3(1.0, 1.0, 1.0) * each(1e-200, -1.0, 1e200))
  expect editor.drag(:scale_x, 100.0, 0.0).is_approximate == is_approximate
}

test "an edge with no length is never astray" {
  (scale, is_approximate) =
    each((vec3(0.0, 0.0, 1.0), false), (vec3(1.0, 0.0, 0.0), true), (vec3(0.0, 1.0, 0.0), true))

  var editor = turned_box(45.0, scale)
  expect editor.drag(:scale_x, 100.0, 0.0).is_approximate == is_approximate
}

test "a rod that's turned about its own length isn't approximate, even in an uneven parent" {
  (rotation, scale) = each(
    (turn(0.0, 90.0, 0.0), vec3(1.0, 0.0, 0.0)),
    (turn(90.0, 0.0, 0.0), vec3(0.0, 1.0, 0.0)),
    (turn(0.0, 0.0, 0.0), vec3(0.0, 0.0, 1.0)),
  )

  parent = Object { transform: Transform { scale: vec3(1.0, 3.0, 1.0) } }
  rod = Object { transform: Transform { rotation, scale }, parent: 0 }
  var editor = editor_of([parent, rod], Options { tool: :rotate })
  _ = editor.send(:press(on_x))
  response = editor.send(:move(vec2(500.0, 200.0)))
  expect label_of(response) == "45°" and not response.is_approximate
}

test "a tiny factor along an object's own edge is exact" {
  var editor = turned_box(30.0)
  editor.gizmo.options = Options { tool: :scale, axes: :local, least_factor: 1e-20 }
  expect not editor.drag(:scale_x, -400.0, 0.0).is_approximate
  expect editor.transform(0).scale == vec3(1e-20, 1.0, 1.0)
}

test "the warning goes with the readout, through a second press and to the end" {
  var editor = turned_box(45.0)
  pointer = editor.grab(:scale_x) + vec2(100.0, 0.0)
  expect editor.send(:move(pointer)).is_approximate and editor.send(:press(on_x)).is_approximate
  last = editor.send(each(Event.release(pointer), :cancel))
  expect last.is_approximate == (last.phase == :finished)
  expect not editor.send(:move(on_x)).is_approximate
}

test "a readout is approximate just when an edge is over a thousandth from the exact one" (
  seed: u32,
  tool: Tool,
) {
  var rng = random.new(seed)
  for kind in 0..3 {
    start = if kind == 0 { skewed_group(edit rng) } else { random_scene(edit rng, kind == 1) }
    options = Options { ..random_options(edit rng, tool), snap: random_snap(edit rng) }
    var editor = Editor.new(start, options)
    pointer = editor.grab_any(edit rng)
    for _ in 0..10 {
      // The travel is often under a pixel, so that errors fall on both sides of the limit.
      response = editor.send(:move(pointer + in_cube(edit rng, 300.0 * 1e-4.pow(rng.float())).xy()))
      expect warns_rightly(start, editor.scene, options, response)
    }
  }
}

test "along its own edges in a very thin parent, an object gets the factor or there's a warning" (
  seed: u32,
) {
  var rng = random.new(seed)
  for _ in 0..20 {
    (tilt, spin) = (in_cube(edit rng, 180.0), in_cube(edit rng, 180.0))
    thin = Transform { rotation: turn(tilt.x, tilt.y, tilt.z), scale: vec3(1.0, 1e-12, 1.0) }
    child = Object { transform: Transform { rotation: turn(spin.x, spin.y, spin.z) }, parent: 0 }
    var editor =
      editor_of([Object { transform: thin }, child], Options { tool: :scale, axes: :local })
    response = editor.send(:move(editor.grab_any(edit rng) + in_cube(edit rng, 3000.0).xy()))
    some(:scaled(by)) = response.readout else panic("it's a scaling")
    error = (editor.transform(1).scale / by - 1.0).max_abs_component()
    expect response.is_approximate == (error > 1e-3)
  }
}
