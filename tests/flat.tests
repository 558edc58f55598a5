// Checks that an object in a flattened space is refused, and isn't moved to somewhere wrong.

import handles { Axes, BadScene, Object, Options, Pivot, Quat, Scene, Tool, Transform, Vec3 }
import random { Rng }
import vectors { vec2, vec3 }

import ../src/helpers { camera_at, object_at, pixel_of, scene_of, turn }
import ./editor { Editor, label_of }
import ./model { pivot_of }
import ./scenes { between, in_cube, random_camera }

const on_y_arrow = vec2(400.0, 250.0)

test "a flat ancestor is refused, though rounding in the turns below it leaves a sliver" {
  flat = Transform { rotation: turn(45.0, 45.0, 0.0), scale: vec3(1.0, 0.0, 1.0) }
  objects = [
    Object { transform: flat },
    Object { transform: Transform { rotation: turn(45.0, 0.0, 0.0) }, parent: 0 },
    Object { transform: Transform { rotation: turn(-45.0, 0.0, 0.0) }, parent: 1 },
    Object { parent: 2 },
  ]

  var editor = Editor.new(scene_of(objects, [3]))
  expect editor.send(:press(on_y_arrow)) fails :flat_parent(3)
}

test "an ancestor that's too thin for a position to hold the move is refused" {
  objects = [
    Object { transform: Transform { scale: vec3(1.0, each(1e-16, 1e-20), 1.0) } },
    Object { transform: Transform { rotation: turn(0.0, 0.0, 30.0) }, parent: 0 },
    object_at(0.0, 0.0, 0.0, 1),
  ]

  var editor = Editor.new(scene_of(objects, [2]))
  expect editor.send(:press(on_y_arrow)) fails :flat_parent(2)
}

test "a flat ancestor is refused, though a scale below it gives the volume back" {
  objects = [
    Object {},
    Object { transform: Transform { scale: vec3(1.0, 1e-15, 1.0) } },
    Object { transform: Transform { scale: vec3(1.0, 1e15, 1.0) }, parent: 1 },
    Object { parent: 2 },
  ]

  var editor = Editor.new(scene_of(objects, [3], camera_at(vec3(0.0, 0.0, 10.0))))
  expect editor.send(:press(on_y_arrow)) fails :flat_parent(3)

  // However many sound ancestors come after it.
  editor.scene.objects[4] = Object { parent: 3 }
  editor.scene.selected = [4]
  expect editor.send(:press(on_y_arrow)) fails :flat_parent(4)
}

// Returns a chain of ancestors, with a selected object at its end. One ancestor's scale is
// multiplied by `squeeze` on one or two axes. A turn is often none, a right angle, or the undoing
// of the one above it, as in real scenes.
fn squeezed_chain(edit rng: Rng, squeeze: F64) -> Scene {
  depth = 1 + rng.below(6)
  squeezed = rng.below(depth)
  var objects = List<Object>(), rotation = Quat.identity()
  for id in 0..=depth {
    rotation = match rng.below(4) {
      0 => Quat.identity()
      1 => turn(0.0, 0.0, 90.0)
      2 => rotation.inverse()
      else => Quat.from_rotation_vector(in_cube(edit rng, 3.0))
    }

    var scale = vec3(1.0, 1.0, 1.0) * 1000.0.pow(between(edit rng, -1.0, 1.0))
    if id == squeezed {
      scale = scale * [vec3(1.0, squeeze, 1.0), vec3(squeeze, -1.0, squeeze)][rng.below(2)]
    }

    parent = if id > 0 { id - 1 } else { none }
    objects.push(Object { transform: Transform { rotation, scale }, parent })
  }

  scene_of(objects, [depth])
}

// Goes up through the ancestors one at a time, so it rounds differently from `Scene.world`.
fn origin_by_steps(scene: Scene, id: Int) -> Vec3 {
  var point = Vec3.zero(), next: Int? = id
  while next is some(at) {
    Transform { position, rotation, scale } = scene.objects[at].transform
    point = position + rotation.rotate(point * scale)
    next = scene.objects[at].parent
  }

  point
}

test "an ancestor with a scale of 0 is refused by every tool, whatever lies between" (
  seed: u32,
  tool: Tool,
  axes: Axes,
) {
  var rng = random.new(seed)
  for _ in 0..20 {
    var editor = Editor.new(squeezed_chain(edit rng, 0.0), Options { tool, axes })
    id = editor.scene.selected[0]
    expect editor.gizmo.shapes(editor.scene) fails :flat_parent(id)
    expect editor.send(:press(on_y_arrow)) fails :flat_parent(id)
  }
}

test "however thin an ancestor is, the object goes where the readout says or is refused" (
  seed: u32,
) {
  var rng = random.new(seed)
  for _ in 0..20 {
    squeeze = 1e-24.pow(rng.float())
    var editor = Editor.new(squeezed_chain(edit rng, squeeze))
    _ = editor.send(:press(vec2(400.0, 300.0))) catch BadScene(reason) {
      // A sheet or a wire that's a millionth as thick as it's long is still of use.
      expect reason is :flat_parent(_) and squeeze < 1e-6
      continue
    }

    release = editor.send(:release(in_cube(edit rng, 1000.0).xy()))
    some(:moved(by)) = release.readout else panic("it's a move")
    origin = origin_by_steps(editor.scene, editor.scene.selected[0])
    expect (origin - by).length() <= 0.01 * by.length()

    // A move is never called approximate, so the scene's own sums have to be within a thousandth.
    expect (editor.origin(editor.scene.selected[0]) - by).length() <= 0.001 * by.length()
  }
}

test "however thin a point's space is, it's placed where the readout says" (seed: u32) {
  var rng = random.new(seed)
  for _ in 0..20 {
    squeeze = 1e-24.pow(rng.float())
    var scene = squeezed_chain(edit rng, squeeze)
    space = scene.selected[0]
    scene.objects[space + 1] = Object {}
    scene.selected = [space + 1]
    var editor = Editor.new(scene, Options { tool: :place, pivot: :point(Vec3.zero(), space) })
    _ = editor.send(:press(vec2(400.0, 300.0)))
    release = editor.send(:release(in_cube(edit rng, 1000.0).xy()))
    some(:moved(by)) = release.readout else panic("it's a move")
    expect (pivot_of(scene, editor.gizmo.options) - by).length() <= 0.001 * by.length()

    :point(_, placed_in) = editor.gizmo.options.pivot else panic("it's a point")
    expect placed_in == space or (placed_in is none and squeeze < 1e-6)
  }
}

test "a ring turns the grandchild of a very thin sheet the way that it reads" {
  scale = vec3(1.0, 1.0, each(1e-8, 1e-9, -1e-9, 1e-10))
  objects = [
    Object { transform: Transform { rotation: Quat { parts: [1.0, 1.0, 0.0, 2.0] }, scale } },
    Object { transform: Transform { rotation: Quat { parts: [1.0, 2.0, 0.0, 4.0] } }, parent: 0 },
    Object { parent: 1 },
  ]

  camera = camera_at(vec3(6.0, -6.0, 3.0), :orthographic(6.0))
  var editor = Editor.new(scene_of(objects, [2], camera), Options { tool: :rotate })
  expect pixel_of(camera, editor.scene.world(2).linear.x).map(F64.round) == vec2(447.0, 255.0)
  response = editor.quarter_turn(:rotate_view)
  expect pixel_of(camera, editor.scene.world(2).linear.x).map(F64.round) == vec2(355.0, 253.0)
  expect label_of(response) == "90°" and not response.is_approximate
}

// One ancestor is a sheet, a wire or a ribbon that's anything short of flat. It may be a mirror,
// and the whole chain may be tiny or huge.
fn thin_chain(edit rng: Rng) -> Scene {
  var scene = squeezed_chain(edit rng, 1.0)
  (volume, share) = (1e-12.pow(min(2.0 * rng.float(), 1.0)), [0.0, 0.5, rng.float()][rng.below(3)])
  shape = vec3(volume.pow(share), 1.0, volume.pow(1.0 - share))
  edit thin = scene.objects[rng.below(scene.selected[0])].transform
  thin.scale = thin.scale * shape * in_cube(edit rng, 1.0).map(F64.sign)
  scene.objects[0].transform.scale *= [1.0, 1e-75, 1e75][rng.below(3)]
  scene.camera = random_camera(edit rng, Vec3.zero())
  scene
}

test "under any ancestors that aren't flat, every ring turns an object the way that it reads" (
  seed: u32,
  axes: Axes,
) {
  var rng = random.new(seed)
  for _ in 0..20 {
    start = thin_chain(edit rng)
    pivot = [Pivot.mean, :each, :point(Vec3.zero(), none)][rng.below(3)]
    var editor = Editor.new(start, Options { tool: :rotate, axes, pivot })
    release = editor.send(:release(editor.grab_any(edit rng) + in_cube(edit rng, 300.0).xy()))
    some(:rotated(degrees, axis)) = release.readout else panic("it's a rotation")

    // Near no turn or half a turn, rounding hides the direction.
    sine = degrees.to_radians().sin()
    if sine.abs() < 0.05 { continue }

    // However skewed the edges are, they sweep an area that's positive if they go counterclockwise.
    (was, now) =
      (start.world(start.selected[0]).linear, editor.scene.world(start.selected[0]).linear)
    swept = was.x.cross(now.x) + was.y.cross(now.y) + was.z.cross(now.z)
    expect swept.dot(axis).sign() == sine.sign()
  }
}
