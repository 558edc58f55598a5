// The rules in NOTES.md, tried on random scenes, cameras and gestures.

import handles { Axes, Camera, Event, Lens, Object, Options, Scene, Snap }
import handles { Pivot, Tool, Transform, Vec3 }
import random { Rng }
import vectors { vec2, vec3 }

import ../src/helpers { camera_at, scene_of }
import ./editor { Editor }
import ./model { Expected, depth_of, top_over, tops_of }
import ./scenes { between, in_cube, object_count, random_options, random_scene, random_snap }

test "whatever is selected, or under it, does once what the readout says, and the rest stays" (
  seed: u32,
  tool: Tool,
  is_uneven: Bool,
) {
  var rng = random.new(seed)
  start = random_scene(edit rng, is_uneven)
  tops = tops_of(start)
  options = Options { ..random_options(edit rng, tool), snap: random_snap(edit rng) }
  var editor = Editor.new(start, options)
  pointer = editor.grab_any(edit rng)
  for _ in 0..5 {
    response = editor.send(:move(pointer + in_cube(edit rng, 300.0).xy()))

    // Where the exact result would be skewed, only the topmost objects' origins have to match it.
    is_exact = match tool {
      :move => true
      :rotate => not is_uneven
      :scale => response.handle == :scale_all or (options.axes == :local and tops.size == 1)
      :place => {
        expect editor.scene.objects == start.objects
        continue
      }
    }

    for id in 0..object_count {
      expect tops.has(id) or editor.transform(id) == start.objects[id].transform
      top = top_over(start, id) else continue
      if not (is_exact or id == top) { continue }
      point = if is_exact { in_cube(edit rng, 1.0) } else { Vec3.zero() }
      was = start.world(id).transform_point(point)
      expected = Expected.of(start, options, response, top).point(was)
      expect (editor.scene.world(id).transform_point(point) - expected).length() < 1e-8
    }
  }
}

test "a handle changes only the axes that it's named for" (seed: u32, tool: Tool, axes: Axes) {
  var rng = random.new(seed)
  var editor = Editor.new(random_scene(edit rng, true), Options { tool, axes })
  response = editor.send(:release(editor.grab_any(edit rng) + in_cube(edit rng, 300.0).xy()))
  named = response.handle?.name.cut('_').1 else panic("a handle's name has two words")
  if named is "view" | "all" { return }

  for index, letter in ["x", "y", "z"] {
    if named.contains(letter) { continue }
    match response.readout else panic("a drag has a readout") {
      :moved(by) => expect by.component(index) == 0.0
      :scaled(by) => expect by.component(index) == 1.0
      :rotated(_, axis) => expect axes == :local or axis.component(index) == 0.0
    }
  }
}

// A pixel is 0.01 units wide, and the z axis is up to 20 degrees from pointing at the camera.
fn nearly_end_on(edit rng: Rng, tool: Tool, has_perspective: Bool) -> Editor {
  eye = Vec3.of(in_cube(edit rng, 0.25).xy(), 1.0).normalize_or_zero() * 3.0.sqrt() * 3.0
  camera = camera_at(eye, if has_perspective { :perspective(60.0) } else { :orthographic(6.0) })
  Editor.new(scene_of([Object {}], [0], camera), Options { tool })
}

test "near end-on, a pixel of travel is a small change on every handle that can be grabbed" (
  seed: u32,
  tool: Tool,
  has_perspective: Bool,
) {
  var rng = random.new(seed)
  var editor = nearly_end_on(edit rng, tool, has_perspective)
  for _ in 0..20 {
    pointer = editor.grab_any(edit rng)
    nudge = in_cube(edit rng, 1.0).xy().normalize_or_zero()

    // At 10 degrees, a handle is a sixth as long on the screen as it is from the side.
    match editor.send(:move(pointer + nudge)).readout else panic("a drag has a readout") {
      :moved(by) => expect by.length() < 0.06
      :rotated(degrees, _) => expect degrees.abs() < 3.6
      :scaled(by) => expect (by - 1.0).max_abs_component() < 0.1
    }

    _ = editor.send(:cancel)
  }
}

test "near end-on, every later pixel of a long drag is a small change too" (
  seed: u32,
  tool: Tool,
  has_perspective: Bool,
) {
  var rng = random.new(seed)
  var editor = nearly_end_on(edit rng, tool, has_perspective)
  camera = editor.scene.camera
  var pointer = editor.grab_any(edit rng)
  var readout = editor.send(:move(pointer)).readout

  // The pointer heads for somewhere near the pivot, and carries on past it.
  heading = (vec2(400.0, 300.0) + in_cube(edit rng, 20.0).xy() - pointer).normalize_or_zero()
  for _ in 0..300 {
    previous = readout
    pointer += heading
    readout = editor.send(:move(pointer)).readout
    match (previous, readout) {
      (some(:moved(from)), some(:moved(to))) => {
        // With perspective, a pixel covers more of a line or a plane as that recedes.
        depth = max(depth_of(camera, from), depth_of(camera, to)) / depth_of(camera, Vec3.zero())
        expect depth <= 20.0 + 1e-9 and (to - from).length() < 0.06 * max(depth * depth, 1.0)
      }
      (some(:rotated(from, _)), some(:rotated(to, _))) => expect (to - from).abs() <= 6.0 + 1e-9
      (some(:scaled(from)), some(:scaled(to))) => expect (to - from).max_abs_component() < 0.1
      else => panic("a drag keeps its kind of readout")
    }
  }
}

// Mostly ordinary, but now and then 0, tiny, huge or not a number.
fn wild(edit rng: Rng, ordinary: F64) -> F64 {
  match rng.below(40) {
    0 => [0.0, -0.0, F64.nan(), F64.infinity(), F64.max_value(), 5e-324][rng.below(6)]
    1 | 2 => ordinary * 10.0.pow(between(edit rng, -300.0, 300.0))
    else => ordinary
  }
}

fn wild_scene(edit rng: Rng) -> Scene {
  var scene = random_scene(edit rng, true)
  edit transform = scene.objects[rng.below(object_count)].transform
  transform.position = transform.position.map(number => wild(edit rng, number))
  transform.scale = transform.scale.map(number => wild(edit rng, number))
  transform.rotation.parts[0] = wild(edit rng, transform.rotation.parts[0])

  eye = scene.camera.eye.map(number => wild(edit rng, number))
  size = wild(edit rng, 50.0)
  lens: Lens = if rng.below(2) == 0 { :perspective(size) } else { :orthographic(size) }
  viewport = vec2(800.0, 600.0).map(number => wild(edit rng, number))
  scene.camera = Camera.look_at(eye, Vec3.zero(), lens, viewport) catch _ { scene.camera }
  scene
}

fn wild_options(edit rng: Rng) -> Options {
  step = if rng.below(2) == 0 { handles.Positive.of(wild(edit rng, 0.5)) } else { none }
  point =
    handles.Point.of(in_cube(edit rng, 1.0).map(number => wild(edit rng, number))) else Vec3.zero()
  id = rng.below(object_count + 1)
  Options {
    tool: Tool.all[rng.below(4)],
    axes: Axes.all[rng.below(2)],
    snap: Snap { move: step, rotate: step, scale: step, grid: rng.below(2) == 0 },
    size: handles.HandleSize.of(wild(edit rng, 100.0)) else 100.0,
    withdraw_degrees: handles.WithdrawAngle.of(wild(edit rng, 10.0)) else 10.0,
    reach: handles.Reach.of(wild(edit rng, 20.0)) else 20.0,
    least_factor: handles.Fraction.of(wild(edit rng, 0.01)) else 0.01,
    pivot: [Pivot.mean, :last, :each, :point(point, none), :point(point, id)][rng.below(5)],
  }
}

fn is_finite(transform: Transform) -> Bool {
  Transform { position, rotation, scale } = transform
  position.is_finite() and scale.is_finite() and rotation.parts.all(part => part.is_finite())
}

fn signs_of(transform: Transform) -> Vec3 {
  transform.scale.map(number => if number == 0.0 { 0.0 } else { number.sign() })
}

test "with wild numbers, nothing panics or comes back broken, and a cancel is exact" (seed: u32) {
  var rng = random.new(seed)
  for _ in 0..20 {
    var editor = Editor.new(wild_scene(edit rng), wild_options(edit rng))
    var at_rest = editor.bits()
    for _ in 0..12 {
      shapes = editor.gizmo.shapes(editor.scene) catch _ { break }
      expect shapes.all(shape => 0.0 <= shape.opacity <= 1.0)
      expect shapes.all(shape => shape.points.all(point => point.is_finite()))

      on_handle = rng.choice(shapes)?.points.first() else vec2(400.0, 300.0)
      anywhere = (on_handle + in_cube(edit rng, 300.0).xy()).map(number => wild(edit rng, number))
      event: Event = match rng.below(8) {
        0 | 1 | 2 => :press(on_handle)
        3 => :release(anywhere)
        4 => :cancel
        else => :move(anywhere)
      }

      response = editor.send(event) catch _ { continue }
      expect response.changes.all(change => is_finite(change.after))
      expect response.changes.all(change => signs_of(change.after) == signs_of(change.before))
      match response.readout {
        some(:moved(by)) | some(:scaled(by)) => expect by.is_finite()
        some(:rotated(degrees, axis)) => expect degrees.is_finite() and axis.is_finite()
        none => {}
      }

      if response.phase == :finished { at_rest = editor.bits() }
      expect response.phase == :dragging or editor.bits() == at_rest
      if response.phase == :grabbed {
        _ = editor.send(:move(on_handle))
        expect editor.bits() == at_rest
      }
    }
  }
}
