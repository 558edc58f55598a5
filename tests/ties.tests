// Checks that every kind of snapping settles a tie in the same way.

import handles { Axes, Camera, Handle, Object, Options, Positive, Quat, Snap, Tool, Transform }
import handles { Vec2, Vec3 }
import random { Rng }
import vectors { vec2, vec3 }

import ../src/helpers { camera_at, object_at, pixel_of, scene_of, to_five_places, turn }
import ./editor { Editor, holding, label_of, random_editor }
import ./model {
  axes_moved_by, depth_of, handle_axes, heading_of, pivot_of, snapped_move, spoke_to, turned,
  whole_steps,
}
import ./scenes { between, in_cube, random_scene }

const on_grid = Options { snap: Snap { move: 0.5, grid: true } }

test "a tie goes away from the world's 0, whichever way the drag goes" {
  (start, to, expected) =
    each((0.125, 555.0, 1.0), (0.125, 405.0, -1.0), (2.125, 555.0, 1.0), (-2.125, 405.0, -1.0))

  scene = scene_of([object_at(start, 0.0, 0.0)], [0])
  var editor = holding(:move_x, vec2(480.0 + 100.0 * start, 300.0), scene, on_grid)
  _ = editor.send(:release(vec2(to, 300.0)))
  expect editor.origin(0) == vec3(expected, 0.0, 0.0)
}

test "a tile that's seen from above ends at the same height, wherever it's dragged" {
  down = Quat { parts: [-1.0, 0.0, 0.0, 1.0] }
  camera = Camera.new(vec3(0.0, 10.0, 0.0), down, :orthographic(6.0), vec2(800.0, 600.0))
  scene = scene_of([object_at(0.0, 0.25, 0.0)], [0], camera)
  var editor = Editor.new(scene, Options { ..on_grid, tool: each(Tool.move, Tool.place) })
  expect editor.send(:press(vec2(400.0, 300.0))).handle?.grip == :center
  for (y, z) in [(250.0, -0.5), (350.0, 0.5)] {
    response = editor.send(:move(vec2(500.0, y)))
    expect to_five_places(pivot_of(editor.scene, editor.gizmo.options)) == vec3(1.0, 0.5, z)
    expect label_of(response) == "x 1, y 0.25, z {z}"
  }
}

test "a row of tiles ends at the same depth, however many there are" {
  count = each(1..=39)
  middle = 400.0 + 25.0 * F64(count - 1)
  tiles = List.filled_by(count, at => object_at(0.5 * F64(at), 0.0, 0.25))
  scene = scene_of(tiles, List.filled_by(count, id => id))
  var editor = holding(:move_view, vec2(middle, 300.0), scene, on_grid)
  response = editor.send(:release(vec2(middle, 250.0)))
  expect label_of(response) == "x {if count % 2 == 0 { 0.25 } else { 0.0 }}, y 0.5, z 0.25"
  for id in 0..count { expect to_five_places(editor.origin(id)).z == 0.5 }
}

test "on an arrow a tie goes away from the grid's 0, and a thousandth of a pixel short is no tie" {
  (to, x) = each((455.0, -0.5), (455.001, 0.0), (505.0, 0.5))
  scene = scene_of([object_at(0.1, 0.0, 0.0)], [0])
  var editor = holding(:move_x, vec2(490.0, 300.0), scene, on_grid)
  _ = editor.send(:move(vec2(to, 300.0)))
  expect to_five_places(editor.origin(0)) == vec3(x, 0.0, 0.0)
}

test "with the grid off, a tie goes away from the grab" {
  (to, x) = each((510.0, 0.4), (450.0, -0.4))
  options = Options { snap: Snap { move: 0.2 } }
  var editor = holding(:move_x, vec2(480.0, 300.0), scene_of([Object {}], [0]), options)
  _ = editor.send(:move(vec2(to, 300.0)))
  expect to_five_places(editor.origin(0)) == vec3(x, 0.0, 0.0)
}

test "a tie in scaling goes away from the size at the grab" {
  (to, label) = each((495.0, "x 1.2×, y 1×, z 1×"), (465.0, "x 0.8×, y 1×, z 1×"))
  options = Options { snap: Snap { scale: 0.1 } }
  var editor = holding(:scale_x, vec2(480.0, 300.0), scene_of([Object {}], [0]), options)
  expect label_of(editor.send(:move(vec2(to, 300.0)))) == label
}

test "a tie in turning goes away from the grab, after a whole turn too" {
  (way, label) = each((1.0, "450°"), (-1.0, "-450°"))
  options = Options { snap: Snap { rotate: 90.0 } }
  var editor = holding(:rotate_z, vec2(500.0, 300.0), scene_of([Object {}], [0]), options)
  for (x, up) in [(400.0, 100.0), (300.0, 0.0), (400.0, -100.0), (500.0, 0.0)] {
    _ = editor.send(:move(vec2(x, 300.0 - way * up)))
  }

  expect label_of(editor.send(:move(vec2(500.0, 300.0 - way * 100.0)))) == label
  expect to_five_places(editor.scene.world(0).linear.x) == vec3(0.0, way, 0.0)
}

// In steps. The first and the last aren't ties.
const past_halfway = [-1.2e-9, -0.8e-9, 0.0, 0.8e-9, 1.2e-9]

// Returns a number of steps that's at or near a tie, and is within two and a half of `middle`.
fn near_tie(edit rng: Rng, middle: F64 = 0.0) -> F64 {
  middle.round() + F64(rng.below(4)) - 1.5 + past_halfway[rng.below(5)]
}

// Returns the editor from before it grabbed an arrow or a plane, and the handle and the pixel.
fn any_slide(edit rng: Rng) -> (Editor, Handle, Vec2) {
  loop {
    options = Options {
      tool: [Tool.move, :place][rng.below(2)],
      axes: Axes.all[rng.below(2)],
      snap: Snap { grid: rng.below(2) == 0 },
    }

    var editor = Editor.new(random_scene(edit rng, false), options)
    pointer = editor.grab_any(edit rng)
    handle = editor.send(:cancel).handle else panic("a drag has a handle")
    if handle.grip is not :center { return (editor, handle, pointer) }
  }
}

test "from any camera, a move or a placing near a tie snaps by the rule, with any size of step" (
  seed: u32,
  is_coarse: Bool,
) {
  var rng = random.new(seed)
  (start, handle, pointer) = any_slide(edit rng)
  (camera, pivot) = (start.scene.camera, pivot_of(start.scene))
  center = pixel_of(camera, pivot)
  for _ in 0..20 {
    // The nearest coarse step is often behind the camera. A fine one is a few pixels.
    step = if is_coarse {
      between(edit rng, 0.3, 1.5) * (pivot - camera.eye).length()
    } else {
      between(edit rng, 5.0, 20.0) / (pixel_of(camera, pivot + camera.right) - center).length()
    }

    var editor = copy start
    editor.gizmo.options.snap.move = Positive(step)
    options = editor.gizmo.options
    from = if options.snap.grid and options.axes == :world { pivot / step } else { Vec3.zero() }
    smooth = (from.map(steps => near_tie(edit rng, steps)) - from) * step * axes_moved_by(handle)

    // No pointer leads behind the camera, or beyond the reach.
    goal = pivot + handle_axes(start.scene, options).apply(smooth)
    if not 0.02 < depth_of(camera, goal) / depth_of(camera, pivot) < options.reach { continue }
    _ = editor.send(:press(pointer))
    response = editor.send(:release(pointer + pixel_of(camera, goal) - center))
    some(:moved(by)) = response.readout else panic("it's a move")
    expect (by - snapped_move(start.scene, options, handle, smooth)).length() < 1e-6 * step
  }
}

test "from any camera, a turn near a tie snaps by the rule" (seed: u32) {
  var rng = random.new(seed)
  var editor = Editor.new(random_scene(edit rng, true), Options { tool: :rotate })
  (camera, pivot) = (editor.scene.camera, pivot_of(editor.scene))
  pointer = editor.grab_any(edit rng)
  some(:rotated(_, axis)) = editor.send(:move(pointer)).readout else panic("it's a rotation")
  for _ in 0..10 {
    (step, steps) = (between(edit rng, 1.0, 45.0), near_tie(edit rng, between(edit rng, -2.0, 2.0)))
    heading =
      heading_of(camera, pivot, turned(spoke_to(camera, pivot, axis, pointer), axis, steps * step))
    var trial = copy editor
    trial.gizmo.options.snap.rotate = Positive(step)
    response = trial.send(:release(pixel_of(camera, pivot) + heading * 300.0))
    expect response.readout == :rotated(whole_steps(steps) * step, axis)
  }
}

test "a scaling near a tie snaps by the rule, unless that's under the least factor" (seed: u32) {
  var rng = random.new(seed)
  var editor = random_editor(edit rng, :scale)
  (pointer, options) = (editor.grab(:scale_all), editor.gizmo.options)
  for _ in 0..20 {
    (step, steps) = (between(edit rng, 0.01, 0.7), near_tie(edit rng, between(edit rng, -3.0, 3.0)))
    var count = whole_steps(steps)
    while 1.0 + count * step < options.least_factor { count += 1.0 }

    editor.gizmo.options.snap.scale = Positive(step)
    response = editor.send(:move(pointer + vec2(steps * step * options.size, 0.0)))
    expect response.readout is some(:scaled(by)) and by.x.is_near(1.0 + count * step, 1e-12)
  }
}

test "a group that's halfway between lines goes as one object would, whatever its size" (
  seed: u32,
) {
  var rng = random.new(seed)
  (step, range) = [(0.1, 1e4), (0.3, 1e5), (0.5, 1e8)][rng.below(3)]
  middle = in_cube(edit rng, range.pow(rng.float())).map(far => ((far / step).floor() + 0.5) * step)

  // The camera looks along any axis, and the tiles are in a row along another or the same.
  facing = turn(90.0 * F64(rng.below(4)), 0.0, 0.0).times(turn(0.0, 90.0 * F64(rng.below(4)), 0.0))
  eye = middle + facing.rotate(vec3(0.0, 0.0, 10.0))
  camera = Camera.new(eye, facing, :orthographic(6.0), vec2(800.0, 600.0))
  spacing = [vec3(step, 0.0, 0.0), vec3(0.0, step, 0.0), Vec3.zero()][rng.below(3)]
  count = 2000.0.pow(rng.float()).to_int_clamped(1, 2000)
  tiles = List.filled_by(count, at => {
    Object {
      transform: Transform { position: middle + spacing * (F64(at) - F64(count - 1) / 2.0) },
    }
  })

  scene = scene_of(tiles, List.filled_by(count, id => id), camera)
  var editor = Editor.new(scene, Options { snap: Snap { move: Positive(step), grid: true } })
  expect editor.send(:press(vec2(400.0, 300.0))).handle == :move_view

  // A drag of whole steps ends halfway between lines too.
  (right, up) = (step * F64(1 + rng.below(5)), step * F64(rng.below(11) - 5))
  response = editor.send(:release(vec2(400.0, 300.0) + vec2(right, -up) * 100.0))
  some(:moved(by)) = response.readout else panic("it's a move")
  smooth = camera.right * right + camera.up * up
  expect (by - smooth - (middle + smooth).map(F64.sign) * (step / 2.0)).length() < 1e-6
}

test "a tie still goes away from 0 when the nearest line is behind the camera" {
  x = each(0.25, -0.25)
  scene = scene_of([object_at(x, 0.0, 0.3)], [0], camera_at(vec3(0.0, 0.0, 0.45)))
  var editor = Editor.new(scene, on_grid)
  _ = editor.drag(:move_view, 0.0, 1.0)
  expect to_five_places(editor.origin(0)) == vec3(2.0 * x, 0.0, 0.0)
}

test "where two places in front of the camera are as near, the one that's farther from 0 is taken" {
  // The drag leads along a diagonal, and the nearest place is behind the camera.
  side = each(1.0, -1.0)
  start = vec3(side, 0.0, 0.0)
  camera = Camera.look_at(
    start + vec3(0.8 * side, 0.5, 0.8),
    start,
    :perspective(60.0),
    vec2(800.0, 600.0),
  )
  scene = scene_of([object_at(side, 0.0, 0.0)], [0], camera)
  var editor = Editor.new(scene, Options { snap: Snap { move: 1.0, grid: true } })
  pointer = editor.grab(:move_zx)
  goal = start + vec3(side, 0.0, 1.0) * (F64(each(55..80)) / 100.0)
  _ = editor.send(:move(pointer + pixel_of(camera, goal) - pixel_of(camera, start)))
  expect editor.origin(0) == 2.0 * start
}
