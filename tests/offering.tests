// Checks which handles are offered, and where they can be grabbed.

import handles { Camera, Handle, Object, Options, Quat, Tool, Vec3 }
import random
import vectors { vec2 }

import ../src/helpers { object_at, scene_of }
import ./editor { Editor, random_editor }
import ./model { handle_axes, pivot_of, sight_of, tops_of }
import ./scenes { random_options, random_scene }

// Returns the angle between two lines, from 0 to 90 degrees.
fn degrees_between(a: Vec3, b: Vec3) -> F64 {
  a.cross(b).length().atan2(a.dot(b).abs()).to_degrees()
}

test "a handle is withdrawn just when it's within the set angle of end-on or edge-on" (
  seed: u32,
  tool: Tool,
  is_uneven: Bool,
) {
  var rng = random.new(seed)
  for _ in 0..5 {
    (scene, options) = (random_scene(edit rng, is_uneven), random_options(edit rng, tool))
    (sight, directions) = (sight_of(scene.camera, pivot_of(scene)), handle_axes(scene, options))
    axes = [directions.x, directions.y, directions.z]
    shapes = Editor.new(scene, options).gizmo.shapes(scene)
    for handle in Handle.all {
      degrees = match handle.grip {
        :line(axis) => degrees_between(axes[axis], sight)
        :plane(axis) =>
          90.0 - degrees_between(axes[(axis + 1) % 3].cross(axes[(axis + 2) % 3]), sight)
        :ring(axis) => 90.0 - degrees_between(axes[axis], sight)
        :center | :outer_ring => 90.0
      }

      is_drawn = shapes.any(shape => shape.handle == handle)
      may_be_skewed = handle.grip is :plane(_)
        and is_uneven
        and options.axes == :local
        and tops_of(scene).size == 1
      if handle.tool != tool or degrees < options.withdraw_degrees {
        expect not is_drawn
      } else if not may_be_skewed {
        expect is_drawn
      }
    }
  }
}

test "a press reads the same as a move that goes nowhere" (seed: u32, tool: Tool) {
  var rng = random.new(seed)
  var editor = random_editor(edit rng, tool)
  pointer = editor.grab_any(edit rng)
  _ = editor.send(:cancel)
  (pressed, moved) = (editor.send(:press(pointer)), editor.send(:move(pointer)))
  expect pressed.handle == moved.handle and pressed.readout == moved.readout
}

test "the pointer may miss a handle by the tolerance that's set" {
  tolerance = each(0.5, 30.0)
  var editor = Editor.new(scene_of([Object {}], [0]), Options { tolerance })
  expect editor.send(:press(vec2(500.1 + tolerance, 300.0))).phase == :ignored
  expect editor.send(:press(vec2(499.9 + tolerance, 300.0))).handle == :move_x
}

test "a ring can be grabbed from a tenth of an arrow's length from the pivot" {
  size = each(100.0, 300.0)
  var editor =
    Editor.new(scene_of([Object {}], [0]), Options { tool: :rotate, size, tolerance: 500.0 })
  expect editor.send(:press(vec2(399.9 + size / 10.0, 300.0))).phase == :ignored
  expect editor.send(:press(vec2(400.1 + size / 10.0, 300.0))).handle == :rotate_z
}

test "the handles go when the pivot is within about 0.6 degrees of level with the camera" {
  (degrees, has_handles) = each((0.55, false), (0.6, true))
  camera = Camera.new(Vec3.zero(), Quat.identity(), :perspective(170.0), vec2(800.0, 600.0))
  editor = Editor.new(scene_of([object_at(1.0, 0.0, -degrees.to_radians().tan())], [0], camera))
  expect editor.gizmo.shapes(editor.scene).is_empty() != has_handles
}
