import handles { Axes, Handle, Object, Options, Response, Snap, Transform, Vec2 }
import vectors { vec2, vec3 }

import ../src/helpers { camera_at, corner_camera, is_near, object_at, scene_of, turn }
import ./editor { Editor, holding, label_of }

const rotate = Options { tool: :rotate }
const middle = vec2(400.0, 300.0)
const on_z_ring = vec2(500.0, 300.0)

// Moves to the point of the z ring that's this far counterclockwise from its right.
fn Editor.move_around(edit self, degrees: F64) -> Response {
  @send(:move(middle + vec2(degrees.to_radians().cos(), -degrees.to_radians().sin()) * 100.0))
}

fn degrees_of(response: Response) -> F64 {
  some(:rotated(degrees, _)) = response.readout else panic("it's a rotation")
  degrees
}

test "a ring turns the object counterclockwise about its axis, where it stands" {
  var editor = holding(:rotate_z, on_z_ring, scene_of([object_at(0.0, 0.0, 2.0)], [0]))
  expect label_of(editor.move_around(90.0)) == "90°"
  expect is_near(editor.scene.world(0).linear.x, vec3(0.0, 1.0, 0.0))
  expect editor.origin(0) == vec3(0.0, 0.0, 2.0)
}

test "whole turns are counted both ways, and unwind again" {
  var editor = holding(:rotate_z, on_z_ring, scene_of([Object {}], [0]))
  direction = each(1.0, -1.0)
  for step in 0..=40 {
    degrees = direction * 100.0 * F64(20 - (step - 20).abs())
    expect degrees_of(editor.move_around(degrees)).is_near(degrees, 1e-9)
  }

  expect editor.transform(0) == Transform {}
}

test "snapping keeps the turns, and whole turns leave the object exactly as it was" {
  transform = Transform { rotation: turn(10.0, 20.0, 30.0) }
  options = Options { snap: Snap { rotate: 15.0 } }
  var editor = holding(:rotate_z, on_z_ring, scene_of([Object { transform }], [0]), options)
  for (degrees, snapped) in [
    (7.0, 0.0),
    (158.0, 165.0),
    (300.0, 300.0),
    (452.0, 450.0),
    (600.0, 600.0),
    (723.0, 720.0),
  ] {
    expect degrees_of(editor.move_around(degrees)) == snapped
  }

  expect editor.transform(0) == transform
}

test "trembling over the ring's center doesn't spin the object" {
  var editor = holding(:rotate_z, on_z_ring, scene_of([Object {}], [0]))
  degrees = degrees_of(editor.move_around(30.0))
  for offset in [vec2(0.0, 0.0), vec2(0.0, -2.0), vec2(-2.0, 0.0), vec2(0.0, 2.0), vec2(2.0, 0.0)] {
    expect degrees_of(editor.send(:move(middle + offset))) == degrees
  }

  expect degrees_of(editor.move_around(40.0)).is_near(40.0, 1e-9)
}

test "a ring can't be grabbed at its center, however wide the tolerance" {
  var editor = Editor.new(scene_of([Object {}], [0]), Options { ..rotate, tolerance: 500.0 })
  expect editor.send(:press(middle)).phase == :ignored
}

test "on a slanted ring, the point that was grabbed stays under the pointer" {
  camera = each(corner_camera(), camera_at(vec3(0.0, 2.0, 10.0)))
  var editor = Editor.new(scene_of([Object {}], [0], camera), rotate)
  on_ring = each(vec3(0.0, 0.0, 1.0), vec3(0.8, 0.0, 0.6))
  toward = (camera.project(on_ring) else panic("it's in front")) - middle
  var pixels = 1.0
  while editor.send(:move(middle + toward * (pixels / toward.length()))).handle != :rotate_y {
    pixels += 1.0
  }

  _ = editor.send(:press(middle + toward * (pixels / toward.length())))

  var expected = 0.0
  for step in 1..30 {
    degrees = 25.0 * F64(step)
    pointer = camera.project(turn(0.0, degrees, 0.0).rotate(on_ring)) else panic("it's in front")

    // From the lower camera, the point passes 9 pixels behind the pivot, where the ring holds
    // still.
    if (pointer - middle).length() >= 10.0 { expected = degrees }
    expect degrees_of(editor.send(:move(pointer))).is_near(expected, 1e-9)
  }
}

// Holds the y ring by the middle of its near side, or this many pixels right of that. The ring is
// seen from some degrees above its plane.
fn holding_y_ring(elevation: F64, right: F64 = 0.0) -> (Editor, Vec2) {
  (cos, sin) = (elevation.to_radians().cos(), elevation.to_radians().sin())
  scene = scene_of([Object {}], [0], camera_at(vec3(0.0, sin, cos) * 10.0))
  pointer = middle + vec2(right, 100.0 * sin)
  (holding(:rotate_y, pointer, scene), pointer)
}

test "pushing across a ring, near its center or through it, turns at most 6 degrees a pixel" {
  right = each(0.0, 4.0, 5.0, 8.0, 10.0, 13.0, 20.0)
  (held, start) = holding_y_ring(each(12.0, 45.0), right)
  var editor = copy held, degrees = 0.0
  for pixels in 1..=150 {
    previous = degrees
    degrees = degrees_of(editor.send(:move(start - vec2(0.0, F64(pixels)))))
    expect (degrees - previous).abs() <= 6.0 + 1e-9
  }

  // It has caught up with the pointer by then, so it reads what one long move does.
  var direct = copy held
  expected = degrees_of(direct.send(:move(start - vec2(0.0, 150.0))))
  expect degrees.abs().is_near(expected.abs(), 1e-9) and expected.abs() > 150.0
}

test "a ring that's twice the size turns half as far for a pixel" {
  (size, expected) = each((100.0, 6.0), (200.0, 3.0))
  var editor = Editor.new(scene_of([Object {}], [0]), Options { ..rotate, size })
  _ = editor.send(:press(middle + vec2(size, 0.0)))
  _ = editor.send(:move(middle + vec2(0.0, 0.5 - size / 10.0)))
  expect degrees_of(editor.send(:move(middle + vec2(0.0, -0.5 - size / 10.0)))) == expected
}

test "a pointer that follows a ring's rim is never lagged, even as the ring is all but withdrawn" {
  elevation = each(10.1, 30.0, 80.0)
  var editor = holding_y_ring(elevation).0
  stride = each(0.5, 45.0, 179.0)
  for step in 1..=(800.0 / stride).to_int_clamped(1, 1600) {
    angle = (stride * F64(step)).to_radians()
    pointer = middle + vec2(angle.sin(), angle.cos() * elevation.to_radians().sin()) * 100.0
    expect degrees_of(editor.send(:move(pointer))).is_near(stride * F64(step), 1e-9)
  }
}

test "turns that are made too tightly to keep up with are still counted" {
  var editor = holding(:rotate_z, on_z_ring, scene_of([Object {}], [0]))
  for step in 0..=24 {
    angle = (150.0 * F64(step)).to_radians()
    _ = editor.send(:move(middle + vec2(angle.cos(), -angle.sin()) * 11.0))
  }

  // A release here would keep the angle that's shown.
  pointer = middle + vec2(11.0, 0.0)
  shown = degrees_of(editor.send(:move(pointer)))
  var released = copy editor
  expect shown < 3100.0 and degrees_of(released.send(:release(pointer))) == shown

  for pixels in 12..300 { _ = editor.send(:move(middle + vec2(F64(pixels), 0.0))) }
  expect degrees_of(editor.move_around(0.0)) == 3600.0
}

test "a straight drag past a slanted ring's pivot ends short, unless the hand trembles there" {
  camera = camera_at(vec3(0.0, 2.0, 10.0), :orthographic(6.0))
  var editor = Editor.new(scene_of([Object {}], [0], camera), rotate)
  expect editor.send(:press(vec2(412.0, 319.0))).handle == :rotate_y
  for y in reverse 295..319 { _ = editor.send(:move(vec2(412.0, F64(y)))) }

  (trembles, degrees) = each((0, 77.0), (6, 148.0))
  for _ in 0..trembles {
    for y in [296.0, 295.0] { _ = editor.send(:move(vec2(412.0, y))) }
  }

  expect degrees_of(editor.send(:release(vec2(412.0, 295.0)))).round() == degrees
}

test "two circles near the pivot read as two turns or as none" {
  (radius, label) = each((6.0, "0°"), (11.0, "720°"))
  var editor = Editor.new(scene_of([Object {}], [0], camera_at(vec3(0.0, 0.0, 10.0))), rotate)
  before = editor.bits()
  expect editor.send(:press(vec2(500.0, 300.0))).handle == :rotate_z
  for step in 0..=144 {
    angle = (5.0 * F64(step)).to_radians()
    _ = editor.send(:move(middle + vec2(angle.cos(), -angle.sin()) * radius))
  }

  release = editor.send(:release(middle + vec2(radius, 0.0)))
  expect label_of(release) == label
  expect editor.bits() == before
}

test "the outer ring turns the object in the plane of the screen" {
  camera = corner_camera()
  var editor = Editor.new(scene_of([Object {}], [0], camera), rotate)
  expect editor.send(:press(middle + vec2(120.0, 0.0))).handle == :rotate_view
  _ = editor.move_around(90.0)
  expect is_near(editor.scene.world(0).transform_vector(camera.right), camera.up)
}

test "several objects orbit their shared pivot, and a selected child turns once" {
  objects = [object_at(1.0, 0.0, 0.0), object_at(-1.0, 0.0, 0.0), object_at(1.0, 0.0, 0.0, 0)]
  var editor = holding(:rotate_z, on_z_ring, scene_of(objects, [0, 1, 2]))
  _ = editor.move_around(90.0)
  expect is_near(editor.origin(1), vec3(0.0, -1.0, 0.0))
  expect is_near(editor.origin(2), vec3(0.0, 2.0, 0.0))
}

test "a child of a turned or mirrored parent turns the way that the pointer does" {
  scale = each(vec3(2.0, 2.0, 2.0), vec3(-2.0, 2.0, 2.0), vec3(-1.0, -1.0, 1.0))
  parent = Object { transform: Transform { rotation: turn(40.0, -20.0, 70.0), scale } }
  var editor = holding(:rotate_z, on_z_ring, scene_of([parent, Object { parent: 0 }], [1]))
  before = editor.scene.world(1).linear
  _ = editor.move_around(50.0)
  after = editor.scene.world(1).linear
  expect is_near(after.x, turn(0.0, 0.0, 50.0).rotate(before.x))
  expect is_near(after.y, turn(0.0, 0.0, 50.0).rotate(before.y))
}

test "a local ring turns the object about its own axis, even in an unevenly scaled parent" {
  parent = Object { transform: Transform { scale: vec3(1.0, 2.0, 1.5) } }
  rotation = turn(25.0, 10.0, 0.0)
  scene = scene_of([parent, Object { transform: Transform { rotation }, parent: 0 }], [1])
  var editor = Editor.new(scene, Options { ..rotate, axes: :local })
  degrees = degrees_of(editor.drag(:rotate_z, 60.0, 60.0))
  expect degrees.abs() > 1.0
  expected = rotation.times(turn(0.0, 0.0, degrees))
  expect editor.transform(1).rotation.times(expected.inverse()).to_rotation_vector().length() < 1e-9
}

test "in an unevenly scaled parent, the readout is the angle in the parent's space" {
  parent = Object { transform: Transform { scale: vec3(1.0, 3.0, 1.0) } }
  var editor = holding(:rotate_z, on_z_ring, scene_of([parent, Object { parent: 0 }], [1]))
  expect degrees_of(editor.move_around(45.0)).is_near(45.0, 1e-9)

  // The parent stretches the diagonal (1, 1) to (1, 3), which is 71.6 degrees from the x axis.
  expect is_near(editor.scene.world(1).linear.x, vec3(1.0, 3.0, 0.0) / 2.0.sqrt())
}

test "the object still shows through the ring after many turns" {
  var editor = holding(:rotate_z, on_z_ring, scene_of([Object {}], [0]))
  for step in 0..100 { _ = editor.move_around(100.0 * F64(step)) }
  fills = editor.gizmo.shapes(editor.scene).filter(shape => shape.paint == :fill)
  expect fills.size == 2 and fills.all(shape => shape.opacity < 0.5)
}
