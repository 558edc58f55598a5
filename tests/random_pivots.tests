// Checks every kind of pivot against the model, on random scenes, cameras and gestures.

import handles { Event, Grip, Options, Readout, Scene, Snap, Tool, Vec3 }
import random
import vectors { vec3 }

import ./editor { pivoted_editor }
import ./model {
  Mat3, axes_moved_by, carrier_of, handle_axes, last_of, own_axes, pivot_of, pixel_of, snapped_move,
  tops_of, turned, undo,
}
import ./scenes { between, in_cube, random_snap }

const corners = [vec3(1.0, 0.0, 0.0), vec3(0.0, 1.0, 0.0), vec3(0.0, 0.0, 1.0)]

// What a drag should do to one held object, and the axes that it goes by.
data Expected { readout: Readout, axes: Mat3 }

fn Expected.of(start: Scene, options: Options, grip: Grip, readout: Readout, id: Int) -> Expected {
  if options.pivot != :each or options.axes == :world or readout is :moved(_) {
    return Expected { readout, axes: handle_axes(start, options) }
  }

  axes = own_axes(start, id)
  if readout is :rotated(degrees, _) and grip is :ring(axis) {
    return Expected { readout: :rotated(degrees, axes.apply(corners[axis])), axes }
  }

  Expected { readout, axes }
}

fn Expected.exact(self, vector: Vec3) -> Vec3 {
  match @readout {
    :moved(_) => vector
    :rotated(degrees, axis) => turned(vector, axis, degrees)
    :scaled(by) => @axes.apply(undo(@axes, vector) * by)
  }
}

// Returns what rule 6 makes of an edge, where the exact result may be skewed.
fn Expected.unskewed(self, parent: Mat3, edge: Vec3) -> Vec3 {
  if @readout is :rotated(degrees, axis) {
    own_axis = undo(parent, axis).normalize_or_zero() * parent.determinant().sign()
    return parent.apply(turned(undo(parent, edge), own_axis, degrees))
  }

  edge.normalize_or_zero() * @exact(edge).length()
}

fn is_close(a: Vec3, b: Vec3) -> Bool { (a - b).length() < 1e-7 }

test "about any pivot, each held object does what the readout says, and an attached point stays" (
  seed: u32,
) {
  var rng = random.new(seed)
  for round in 0..12 {
    var editor = pivoted_editor(edit rng, [Tool.move, :rotate, :scale][round % 3])
    (start, options) = (editor.scene, editor.gizmo.options)
    pivot = pivot_of(start, options)
    expect editor.has_handles_at(pixel_of(start.camera, pivot))

    pointer = editor.grab_any(edit rng)
    _ = editor.send(:move(pointer + in_cube(edit rng, 300.0).xy()))
    response = editor.send(:release(pointer + in_cube(edit rng, 300.0).xy()))
    (some(handle), some(readout)) = (response.handle, response.readout) else panic("it's a drag")
    var worst = 0.0
    for id in tops_of(start) {
      expected = Expected.of(start, options, handle.grip, readout, id)
      (was, now) = (start.world(id), editor.scene.world(id))
      if readout is :moved(by) {
        expect is_close(now.at, was.at + expected.axes.apply(by))
      } else if options.pivot == :each {
        expect editor.transform(id).position == start.objects[id].transform.position
      } else if carrier_of(start, options.pivot) == id {
        expect (pivot_of(editor.scene, options) - pivot).length() < 1e-11
      } else {
        expect is_close(now.at, pivot + expected.exact(was.at - pivot))
      }

      parent = start.objects[id].parent.map(above => start.world(above).linear) else Mat3.identity()
      for corner in corners {
        (from, to) = (was.transform_vector(corner), now.transform_vector(corner))
        expect is_close(to, expected.unskewed(parent, from))
        worst = max(worst, (to - expected.exact(from)).length() / expected.exact(from).length())
      }
    }

    expect response.is_approximate == (worst > 1e-3) or worst.is_near(1e-3, 1e-9)
  }
}

test "about any pivot, scaling throws nothing about that isn't carrying it" (seed: u32) {
  var rng = random.new(seed)
  for _ in 0..10 {
    var editor = pivoted_editor(edit rng, :scale)
    (start, options) = (editor.scene, editor.gizmo.options)
    pivot = pivot_of(start, options)
    release = editor.send(:release(editor.grab_any(edit rng) + in_cube(edit rng, 300.0).xy()))
    some(:scaled(by)) = release.readout else panic("it's a scaling")
    (least, most) = (min(min(by.x, by.y), min(by.z, 1.0)), max(by.max_abs_component(), 1.0))
    for id in tops_of(start) {
      grown = editor.transform(id).scale / start.objects[id].transform.scale
      expect [grown.x, grown.y, grown.z].all(factor => least - 1e-6 <= factor <= most + 1e-6)
      if carrier_of(start, options.pivot) == id { continue }
      (from, to) = ((start.world(id).at - pivot).length(), (editor.origin(id) - pivot).length())
      expect from * least - 1e-6 <= to <= from * most + 1e-6
    }
  }
}

test "a placed pivot is as far from the old one as the readout says, in the space it belongs in" (
  seed: u32,
) {
  var rng = random.new(seed)
  for _ in 0..10 {
    var editor = pivoted_editor(edit rng, :place)
    (start, options) = (editor.scene, editor.gizmo.options)
    pivot = pivot_of(start, options)
    expect editor.has_handles_at(pixel_of(start.camera, pivot))

    pointer = editor.grab_any(edit rng)
    _ = editor.send(:move(pointer + in_cube(edit rng, 300.0).xy()))
    response = editor.send(:release(pointer + in_cube(edit rng, 300.0).xy()))
    some(:moved(by)) = response.readout else panic("it's a move")
    expect response.changes.is_empty() and response.pivot?.before == options.pivot

    space: Int? = if options.pivot is :point(_, given) { given } else { last_of(start) }
    expect editor.gizmo.options.pivot is :point(_, placed_in) and placed_in == space
    expected = pivot + handle_axes(start, options).apply(by)
    expect (pivot_of(start, editor.gizmo.options) - expected).length() < 1e-6 * (1.0 + by.length())
  }
}

test "placing has the move tool's handles, step, reach and readout" (seed: u32) {
  var rng = random.new(seed)
  var placing = pivoted_editor(edit rng, :place)
  (scene, options) = (placing.scene, placing.gizmo.options)

  // The move tool wouldn't be at a loose point.
  if options.pivot is :point(_, _) and carrier_of(scene, options.pivot) is none { return }
  placing.gizmo.options.snap = random_snap(edit rng)
  var moving = copy placing
  moving.gizmo.options.tool = :move
  center = pixel_of(scene.camera, pivot_of(scene, options))
  for _ in 0..20 {
    pointer = center + in_cube(edit rng, options.size * rng.float()).xy()
    for event in [Event.press(pointer), :move(pointer + in_cube(edit rng, 2000.0).xy()), :cancel] {
      (placed, moved) = (placing.send(event), moving.send(event))
      expect placed.phase == moved.phase and placed.readout == moved.readout
      expect placed.handle?.name.trim_prefix("place") == moved.handle?.name.trim_prefix("move")
      expect placed.handle?.color == moved.handle?.color
    }
  }
}

test "with the grid, any pivot lands on the nearest lines, and every held object goes as far" (
  seed: u32,
) {
  var rng = random.new(seed)
  for round in 0..10 {
    var editor = pivoted_editor(edit rng, [Tool.move, :place][round % 2])
    editor.gizmo.options.axes = :world
    pointer = editor.grab_any(edit rng)
    var smooth = copy editor
    step = 10.0.pow(between(edit rng, -2.0, 1.0))
    editor.gizmo.options.snap = Snap { move: step, grid: true }
    (start, options) = (editor.scene, editor.gizmo.options)

    event = Event.release(pointer + in_cube(edit rng, 300.0).xy())
    some(:moved(exact)) = smooth.send(event).readout else panic("it's a move")
    response = editor.send(event)
    (some(handle), some(:moved(by))) = (response.handle, response.readout) else panic("it's a move")
    expect is_close(by, snapped_move(start, options, handle, exact))

    (was, now) = (pivot_of(start, options), pivot_of(editor.scene, editor.gizmo.options))
    moves = axes_moved_by(handle)
    expect is_close(now * moves, (now / step).map(F64.round) * step * moves)
    expect is_close(now * (1.0 - moves), was * (1.0 - moves))
    for id in tops_of(start) {
      expect is_close(
        editor.origin(id) - start.world(id).at,
        if options.tool == :move { by } else { Vec3.zero() },
      )
    }
  }
}
