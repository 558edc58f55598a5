// Checks the readout against the pointer, on random scenes, cameras and options.

import handles { Event, Handle, Options, Readout, Response, Tool, Vec2, Vec3 }
import random { Rng }
import vectors { vec2, vec3 }

import ../src/helpers { pixel_of }
import ./editor { random_editor }
import ./model {
  depth_of, handle_axes, heading_of, pivot_of, snapped_move, spoke_to, turned, whole_steps,
}
import ./scenes { between, in_cube, random_options, random_snap }

fn readout_of(response: Response) -> Readout { response.readout else panic("a drag has a readout") }

fn handle_of(response: Response) -> Handle { response.handle else panic("a drag has a handle") }

// From a pixel or so to a few screens.
fn random_travel(edit rng: Rng) -> Vec2 {
  in_cube(edit rng, 2000.0.pow(between(edit rng, 0.0, 1.0))).xy()
}

test "a moved pivot keeps pace with the pointer, until it's at its reach" (seed: u32) {
  var rng = random.new(seed)
  var editor = random_editor(edit rng, :move)
  (camera, pivot, options) = (editor.scene.camera, pivot_of(editor.scene), editor.gizmo.options)
  directions = handle_axes(editor.scene, options)
  pointer = editor.grab_any(edit rng)
  for _ in 0..10 {
    travel = random_travel(edit rng)
    response = editor.send(:move(pointer + travel))
    :moved(by) = readout_of(response) else panic("it's a move")
    moved = pivot + directions.apply(by)

    // An arrow follows just the part of the travel that's along it.
    var pace = travel
    if response.handle?.grip is some(:line(axis)) {
      along = heading_of(camera, pivot, [directions.x, directions.y, directions.z][axis])
      pace = along * along.dot(travel)
    }

    seen = pixel_of(camera, moved) - pixel_of(camera, pivot)
    depth = depth_of(camera, moved) / depth_of(camera, pivot)
    expect response.handle != :move_view or (moved - pivot).dot(camera.forward).abs() < 1e-8
    if depth.is_near(options.reach, 1e-9) {
      share = seen.dot(pace) / pace.length_squared()
      expect 0.0 < share <= 1.0 and (seen - pace * share).length() < 1e-6
    } else {
      expect depth < options.reach and (seen - pace).length() < 1e-6
    }
  }
}

test "a scaled knob keeps pace with the pointer, until it's at the least factor" (seed: u32) {
  var rng = random.new(seed)
  var editor = random_editor(edit rng, :scale)
  options = editor.gizmo.options
  center = pixel_of(editor.scene.camera, pivot_of(editor.scene))
  shapes = editor.gizmo.shapes(editor.scene)
  pointer = editor.grab_any(edit rng)
  for _ in 0..10 {
    travel = random_travel(edit rng)
    response = editor.send(:move(pointer + travel))
    :scaled(by) = readout_of(response) else panic("it's a scaling")

    var factor = 1.0 + (travel.x - travel.y) / options.size
    if response.handle != :scale_all {
      drawn = shapes.first_where(shape => shape.handle == response.handle and shape.paint == :fill)
      corners = drawn?.points else panic("a knob is a filled shape")
      knob = (corners[0] + corners[2]) / 2.0 - center
      factor = 1.0 + travel.dot(knob) / knob.length_squared()
    }

    named = response.handle?.name.cut('_').1 else panic("a handle's name has two words")
    for axis, letter in ["x", "y", "z"] {
      is_stretched = named == "all" or named.contains(letter)
      expected = if is_stretched { max(factor, options.least_factor) } else { 1.0 }
      expect by.component(axis).is_near(expected, 1e-8)
    }
  }
}

test "a ring reads the angle that the pointer has gone around it, over many turns" (seed: u32) {
  var rng = random.new(seed)
  var editor = random_editor(edit rng, :rotate)
  (camera, pivot, options) = (editor.scene.camera, pivot_of(editor.scene), editor.gizmo.options)
  directions = handle_axes(editor.scene, options)
  pointer = editor.grab_any(edit rng)
  expected_axis = match editor.send(:move(pointer)).handle?.grip {
    some(:ring(axis)) => [directions.x, directions.y, directions.z][axis]
    else => -camera.forward
  }

  spoke = spoke_to(camera, pivot, expected_axis, pointer)
  way = if rng.below(2) == 0 { 1.0 } else { -1.0 }
  var total = 0.0
  for step in 0..30 {
    total += way * between(edit rng, -60.0, 175.0)

    // The pointer swings out and in, since its distance from the pivot shouldn't matter.
    radius = if step % 2 == 0 { between(edit rng, 3.0, 5.0) } else { between(edit rng, 0.11, 1.5) }
    heading = heading_of(camera, pivot, turned(spoke, expected_axis, total))
    response = editor.send(:move(pixel_of(camera, pivot) + heading * (radius * options.size)))
    :rotated(degrees, axis) = readout_of(response) else panic("it's a rotation")
    expect degrees.is_near(total, 1e-6) and (axis - expected_axis).length() < 1e-9
  }
}

test "a ring that faces the camera keeps up with a circle of any size, or else holds still" (
  seed: u32,
) {
  var rng = random.new(seed)
  for _ in 0..10 {
    var editor = random_editor(edit rng, :rotate)
    center = pixel_of(editor.scene.camera, pivot_of(editor.scene))
    start = (editor.grab(:rotate_view) - center).normalize_or_zero()

    // It's from a hundredth of an arrow's length to a whole one.
    share = 0.01.pow(rng.float())
    spoke = start * (share * editor.gizmo.options.size)
    way = if rng.below(2) == 0 { 1.0 } else { -1.0 }
    var total = 0.0
    for left in reverse 0..30 {
      pointer = center + spoke.rotate(vec2(total.to_radians().cos(), -total.to_radians().sin()))
      event: Event = if left == 0 { :release(pointer) } else { :move(pointer) }
      :rotated(degrees, _) = readout_of(editor.send(event)) else panic("it's a rotation")
      expect degrees.is_near(if share < 0.1 { 0.0 } else { total }, 1e-6)
      total += way * between(edit rng, 0.0, 60.0)
    }
  }
}

// Returns how far each of the readout's numbers has come since the grab.
fn progress_of(readout: Readout) -> Vec3 {
  match readout {
    :moved(by) => by
    :rotated(degrees, _) => vec3(degrees, 0.0, 0.0)
    :scaled(by) => by - 1.0
  }
}

test "a snapped move never leaves the pivot behind the camera, however coarse the step" (
  seed: u32,
  grid: Bool,
) {
  var rng = random.new(seed)
  var smooth = random_editor(edit rng, :move)
  start = smooth.scene
  step = (pivot_of(start) - start.camera.eye).length() * between(edit rng, 0.1, 3.0)
  pointer = smooth.grab_any(edit rng)
  var snapping = copy smooth
  snapping.gizmo.options.snap = handles.Snap { move: step, grid }
  for _ in 0..20 {
    event = Event.move(pointer + in_cube(edit rng, 2000.0).xy())
    exact = progress_of(readout_of(smooth.send(event)))
    response = snapping.send(event)
    expected = snapped_move(start, snapping.gizmo.options, handle_of(response), exact)
    expect start.camera.project(pivot_of(snapping.scene)) is not none
    expect (progress_of(readout_of(response)) - expected).length() < 1e-9
  }
}

test "each move and release snaps to the step that's set then, and follows no other new option" (
  seed: u32,
  tool: Tool,
) {
  var rng = random.new(seed)
  var smooth = random_editor(edit rng, tool)
  (start, options) = (smooth.scene, smooth.gizmo.options)
  smooth.gizmo.options.snap = random_snap(edit rng)
  pointer = smooth.grab_any(edit rng)
  var snapping = copy smooth
  smooth.gizmo.options.snap = handles.Snap {}

  for left in reverse 0..4 {
    snap = random_snap(edit rng)
    snapping.gizmo.options = Options { ..random_options(edit rng, Tool.all[rng.below(4)]), snap }
    position = pointer + random_travel(edit rng)
    event: Event = if left == 0 { :release(position) } else { :move(position) }
    exact = progress_of(readout_of(smooth.send(event)))
    response = snapping.send(event)
    snapped = progress_of(readout_of(response))

    step = [snap.move, snap.rotate, snap.scale, snap.move][Int(tool)] else {
      expect snapped == exact
      continue
    }

    if tool is :move | :place {
      expected = snapped_move(start, Options { ..options, snap }, handle_of(response), exact)
      expect (snapped - expected).length() < 1e-9
      continue
    }

    for axis in 0..3 {
      var expected = whole_steps(exact.component(axis) / step) * step
      if tool == :scale and 1.0 + expected < options.least_factor { expected += step }
      expect snapped.component(axis).is_near(expected, 1e-9)
    }
  }
}
