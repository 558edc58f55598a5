// Checks every kind of pivot against the model, on random scenes, cameras and gestures.

import handles { Event, Options, Snap, Tool, Vec3 }
import random { Rng }

import ../src/helpers { pixel_of }
import ./editor { Editor, pivoted_editor, random_editor }
import ./model {
  Expected, Mat3, axes_moved_by, carrier_of, edges_of, handle_axes, last_of, pivot_of, snapped_move,
  tops_of, warns_rightly,
}
import ./scenes { between, in_cube, random_options, random_snap, skewed_group }

fn is_close(a: Vec3, b: Vec3, tolerance: F64 = 1e-7) -> Bool { (a - b).length() < tolerance }

// Makes a whole drag of some handle, and checks each held object against rules 6, 7, 9 and 10.
fn check_any_drag(edit rng: Rng, take editor: Editor, tolerance: F64) {
  (start, options) = (editor.scene, editor.gizmo.options)
  pivot = pivot_of(start, options)
  expect editor.has_handles_at(pixel_of(start.camera, pivot))

  pointer = editor.grab_any(edit rng)
  _ = editor.send(:move(pointer + in_cube(edit rng, 300.0).xy()))
  response = editor.send(:release(pointer + in_cube(edit rng, 300.0).xy()))
  expect warns_rightly(start, editor.scene, options, response)
  for id in tops_of(start) {
    expected = Expected.of(start, options, response, id)
    (was, now) = (start.world(id), editor.scene.world(id))
    if options.tool != :move and options.pivot == :each {
      expect editor.transform(id).position == start.objects[id].transform.position
    } else if options.tool != :move and carrier_of(start, options.pivot) == id {
      expect is_close(pivot_of(editor.scene, options), pivot, 1e-11)
    } else {
      expect is_close(now.at, expected.point(was.at), tolerance)
    }

    parent = start.objects[id].parent.map(above => start.world(above).linear) else Mat3.identity()
    for axis, edge in edges_of(was.linear) {
      expect is_close(edges_of(now.linear)[axis], expected.unskewed(parent, edge), tolerance)
    }
  }
}

test "about any pivot, each held object does what the readout says, and an attached point stays" (
  seed: u32,
) {
  var rng = random.new(seed)
  for round in 0..12 {
    editor = pivoted_editor(edit rng, [Tool.move, :rotate, :scale][round % 3])
    check_any_drag(edit rng, editor, 1e-7)
  }
}

test "about the mean, in parents that are only a little uneven, that holds more closely" (
  seed: u32,
) {
  var rng = random.new(seed)
  for (tool, tolerance) in [(Tool.rotate, 1e-10), (Tool.scale, 1e-8)] {
    editor = random_editor(edit rng, tool)
    check_any_drag(edit rng, editor, tolerance)
  }
}

test "scaling changes no member's distance from the pivot, or scale, by more than the factor" (
  seed: u32,
) {
  var rng = random.new(seed)
  for round in 0..20 {
    // Half of the rounds have any pivot. The rest have a very skewed group, which may snap.
    var editor = if round % 2 == 0 {
      pivoted_editor(edit rng, :scale)
    } else {
      snap = random_snap(edit rng)
      Editor.new(skewed_group(edit rng), Options { ..random_options(edit rng, :scale), snap })
    }

    (start, options) = (editor.scene, editor.gizmo.options)
    pivot = pivot_of(start, options)
    release = editor.send(:release(editor.grab_any(edit rng) + in_cube(edit rng, 300.0).xy()))
    some(:scaled(by)) = release.readout else panic("it's a scaling")
    (least, most) = (min(by.x, min(by.y, by.z)), by.max_abs_component())
    for id in tops_of(start) {
      grown = editor.transform(id).scale / start.objects[id].transform.scale
      expect [grown.x, grown.y, grown.z].all(factor => least - 1e-6 <= factor <= most + 1e-6)

      // An object that carries the pivot goes wherever keeps that still.
      if carrier_of(start, options.pivot) == id { continue }
      (from, to) = ((start.world(id).at - pivot).length(), (editor.origin(id) - pivot).length())
      if options.pivot == :each {
        expect to == from
      } else {
        slack = 1e-6 * min(from, 1.0)
        expect from * least - slack <= to <= from * most + slack
      }
    }
  }
}

test "a placed pivot is as far from the old one as the readout says, in the space it belongs in" (
  seed: u32,
) {
  var rng = random.new(seed)
  for _ in 0..10 {
    var editor = pivoted_editor(edit rng, :place)
    (start, options) = (editor.scene, editor.gizmo.options)
    pivot = pivot_of(start, options)
    expect editor.has_handles_at(pixel_of(start.camera, pivot))

    pointer = editor.grab_any(edit rng)
    _ = editor.send(:move(pointer + in_cube(edit rng, 300.0).xy()))
    response = editor.send(:release(pointer + in_cube(edit rng, 300.0).xy()))
    some(:moved(by)) = response.readout else panic("it's a move")
    expect response.changes.is_empty() and response.pivot?.before == options.pivot

    space: Int? = if options.pivot is :point(_, given) { given } else { last_of(start) }
    expect editor.gizmo.options.pivot is :point(_, placed_in) and placed_in == space
    expected = pivot + handle_axes(start, options).apply(by)
    expect (pivot_of(start, editor.gizmo.options) - expected).length() < 1e-6 * (1.0 + by.length())
  }
}

test "placing has the move tool's handles, step, reach and readout" (seed: u32) {
  var rng = random.new(seed)
  var placing = pivoted_editor(edit rng, :place)
  (scene, options) = (placing.scene, placing.gizmo.options)

  // The move tool wouldn't be at a loose point.
  if options.pivot is :point(_, _) and carrier_of(scene, options.pivot) is none { return }
  placing.gizmo.options.snap = random_snap(edit rng)
  var moving = copy placing
  moving.gizmo.options.tool = :move
  center = pixel_of(scene.camera, pivot_of(scene, options))
  for _ in 0..20 {
    pointer = center + in_cube(edit rng, options.size * rng.float()).xy()
    for event in [Event.press(pointer), :move(pointer + in_cube(edit rng, 2000.0).xy()), :cancel] {
      (placed, moved) = (placing.send(event), moving.send(event))
      expect placed.phase == moved.phase and placed.readout == moved.readout
      expect placed.handle?.name.trim_prefix("place") == moved.handle?.name.trim_prefix("move")
      expect placed.handle?.color == moved.handle?.color
    }
  }
}

test "with the grid, any pivot lands on the nearest lines, and every held object goes as far" (
  seed: u32,
) {
  var rng = random.new(seed)
  for round in 0..10 {
    var editor = pivoted_editor(edit rng, [Tool.move, :place][round % 2])
    editor.gizmo.options.axes = :world
    pointer = editor.grab_any(edit rng)
    var smooth = copy editor
    step = 10.0.pow(between(edit rng, -2.0, 1.0))
    editor.gizmo.options.snap = Snap { move: step, grid: true }
    (start, options) = (editor.scene, editor.gizmo.options)

    event = Event.release(pointer + in_cube(edit rng, 300.0).xy())
    some(:moved(exact)) = smooth.send(event).readout else panic("it's a move")
    response = editor.send(event)
    (some(handle), some(:moved(by))) = (response.handle, response.readout) else panic("it's a move")
    expect is_close(by, snapped_move(start, options, handle, exact))

    (was, now) = (pivot_of(start, options), pivot_of(editor.scene, editor.gizmo.options))
    moves = axes_moved_by(handle)
    expect is_close(now * moves, (now / step).map(F64.round) * step * moves)
    expect is_close(now * (1.0 - moves), was * (1.0 - moves))
    for id in tops_of(start) {
      expect is_close(
        editor.origin(id) - start.world(id).at,
        if options.tool == :move { by } else { Vec3.zero() },
      )
    }
  }
}
