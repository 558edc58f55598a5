// Checks that what's drawn keeps up with the options and the drag.

import handles { Camera, Handle, Object, Options, Tool, Transform, Vec2, Vec3 }
import random
import vectors { vec2, vec3 }

import ../src/helpers { camera_at, pixel_of, scene_of, turn }
import ./editor { Editor, label_of, random_editor }
import ./model { handle_axes, heading_of, pivot_of }
import ./scenes { in_cube }

test "doubling the size doubles every shape about the pivot" (seed: u32, tool: Tool) {
  var rng = random.new(seed)
  var editor = random_editor(edit rng, tool)
  center = pixel_of(editor.scene.camera, pivot_of(editor.scene))
  small = editor.gizmo.shapes(editor.scene)
  editor.gizmo.options.size *= 2.0
  large = editor.gizmo.shapes(editor.scene)

  expect large.map(shape => shape.points.size) == small.map(shape => shape.points.size)
  for index, shape in small {
    expect large[index].paint
      == if shape.paint is :stroke(width) { :stroke(2.0 * width) } else { :fill }
    for at, point in shape.points {
      expect (large[index].points[at] - center - (point - center) * 2.0).length() < 1e-9
    }
  }
}

test "an arrow points along its axis, at rest and while it's held" (seed: u32) {
  var rng = random.new(seed)
  var editor = random_editor(edit rng, :move)
  camera = editor.scene.camera
  direction = handle_axes(editor.scene, editor.gizmo.options).y
  pointer = editor.grab_any(edit rng)
  _ = editor.send(:move(pointer + in_cube(edit rng, 100.0).xy()))
  for _ in 0..2 {
    shapes = editor.gizmo.shapes(editor.scene)
    pivot = pivot_of(editor.scene)
    if shapes.last_where(shape => shape.handle == :move_y and shape.paint != :fill) is some(shaft) {
      heading = (shaft.points[1] - pixel_of(camera, pivot)).normalize_or_zero()
      expect (heading - heading_of(camera, pivot, direction)).length() < 1e-6
    }

    _ = editor.send(:cancel)
  }
}

test "a held knob is drawn as many times as far out as the readout says" (seed: u32) {
  var rng = random.new(seed)
  var editor = random_editor(edit rng, :scale)
  center = pixel_of(editor.scene.camera, pivot_of(editor.scene))
  pointer = editor.grab_any(edit rng)
  at_rest = editor.gizmo.shapes(editor.scene)[0].points
  response = editor.send(:move(pointer + in_cube(edit rng, 100.0).xy()))
  if response.handle?.grip is some(:line(axis)) and response.readout is some(:scaled(by)) {
    tip = editor.gizmo.shapes(editor.scene)[0].points[1]
    expect (tip - center - (at_rest[1] - center) * by.component(axis)).length() < 1e-8
  }
}

test "a held ring's wedge runs from the grab to the pointer, and shows no turn that wasn't made" (
  seed: u32,
) {
  var rng = random.new(seed)
  var editor = random_editor(edit rng, :rotate)
  center = pixel_of(editor.scene.camera, pivot_of(editor.scene))
  from = (editor.grab_any(edit rng) - center).normalize_or_zero()
  to = in_cube(edit rng, 1.0).xy().normalize_or_zero()
  _ = editor.send(:move(center + to * 2000.0))

  [wedge] = editor.gizmo.shapes(editor.scene).filter(shape => shape.paint == :fill) else {
    panic("under one turn, only the wedge is filled")
  }

  rim = wedge.points[1..].map(point => (point - center).normalize_or_zero())
  expect (rim[0] - from).length() < 1e-8 and (rim[rim.size - 1] - to).length() < 1e-8
}

test "a handle that's about to be withdrawn is drawn faintly" {
  editor = Editor.new(scene_of([Object {}], [0], camera_at(vec3(1.8, 0.0, 10.0))))
  for shape in editor.gizmo.shapes(editor.scene) {
    if shape.handle == :move_z { expect 0.35 < shape.opacity < 0.4 }
    if shape.handle == :move_x { expect shape.opacity == 1.0 }
  }
}

test "after a release, the highlight goes by where the pointer let go" {
  var editor = Editor.new(scene_of([Object {}], [0]))
  _ = editor.send(:press(vec2(450.0, 300.0)))
  _ = editor.send(:release(vec2(450.0, 500.0)))
  expect editor.gizmo.shapes(editor.scene).all(shape => shape.color == shape.handle.color)
}

// Returns the pixel at the tip of an arrow's head, if that arrow is drawn.
fn Editor.tip_of(self, arrow: Handle) -> Vec2? {
  head = @gizmo.shapes(@scene).first_where(shape => shape.handle == arrow and shape.paint == :fill)
  head?.points[0].map(F64.round)
}

test "a held arrow is drawn by the new camera, while the drag goes by the old one" {
  var editor = Editor.new(scene_of([Object {}], [0]))
  _ = editor.send(:press(vec2(480.0, 300.0)))
  _ = editor.send(:move(vec2(580.0, 300.0)))
  editor.scene.camera = camera_at(vec3(0.0, 0.0, 10.0), :orthographic(12.0))
  expect editor.tip_of(:move_x) == vec2(550.0, 300.0)
  expect editor.gizmo.shapes(editor.scene)[0].points == [vec2(400.0, 300.0), vec2(450.0, 300.0)]

  expect label_of(editor.send(:move(vec2(680.0, 300.0)))) == "x 2, y 0, z 0"
  expect editor.tip_of(:move_x) == vec2(600.0, 300.0)
}

test "perspective stretches an arrow at the side of a wide view" {
  camera =
    Camera.look_at(vec3(0.0, 0.0, 10.0), Vec3.zero(), :perspective(60.0), vec2(1600.0, 900.0))
  transform = Transform { position: vec3(10.0, 0.0, 0.0), rotation: turn(0.0, -45.0, 0.0) }
  editor = Editor.new(scene_of([Object { transform }], [0], camera), Options { axes: :local })
  center = pixel_of(camera, transform.position)
  expect editor.has_handles_at(center) and center.map(F64.round) == vec2(1579.0, 450.0)
  expect editor.tip_of(:move_x) == vec2(1721.0, 450.0)
  expect editor.tip_of(:move_y) == vec2(1579.0, 350.0) and editor.tip_of(:move_z) is none
}
