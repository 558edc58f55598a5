// A stand-in for a scene editor, which uses the package as a caller would.

import handles {
  Camera, Event, Gizmo, Handle, Object, Options, Pivot, Response, Scene, Snap, Tool, Transform,
  Vec2, Vec3,
}
import random { Rng }
import vectors { vec2, vec3 }

import ../src/helpers { front_camera, object_at, pixel_of, scene_of, turn }
import ./model { pivot_of }
import ./scenes { random_camera, random_options, random_pivot, random_scene, skewed_group }

pub data Editor { scene: Scene, gizmo: Gizmo }

pub fn Editor.new(scene: Scene, options: Options = Options {}) -> Editor {
  Editor { scene, gizmo: Gizmo.new(options) }
}

pub fn random_editor(edit rng: Rng, tool: Tool) -> Editor {
  Editor.new(random_scene(edit rng, true), random_options(edit rng, tool))
}

// The pivot is of any kind, and is in view.
pub fn pivoted_editor(edit rng: Rng, tool: Tool) -> Editor {
  var scene = if rng.below(3) == 0 { skewed_group(edit rng) } else { random_scene(edit rng, true) }
  if rng.below(3) == 0 { scene.selected = copy scene.selected.last_items(1) }
  options = Options { ..random_options(edit rng, tool), pivot: random_pivot(edit rng, scene) }
  scene.camera = random_camera(edit rng, pivot_of(scene, options))
  Editor.new(scene, options)
}

// Object 2 is turned in a parent that's so uneven that its x and y edges are all but parallel.
pub fn skewed_editor(
  tool: Tool,
  selected: [Int],
  pivot: Pivot = :mean,
  camera: Camera = front_camera(),
) -> Editor {
  objects = [
    Object {},
    Object { transform: Transform { scale: vec3(10.0, 0.1, 10.0) } },
    Object { transform: Transform { rotation: turn(0.0, 0.0, 45.0) }, parent: 1 },
    object_at(0.0, 2.0, 0.0),
  ]

  options = Options { tool, axes: :local, snap: Snap { scale: 0.1 }, pivot }
  Editor.new(scene_of(objects, selected, camera), options)
}

// Returns an editor that has the handle's tool, and has just grabbed the handle at this pixel.
pub fn holding(handle: Handle, pixel: Vec2, scene: Scene, options: Options = Options {}) -> Editor {
  var editor = Editor.new(scene, Options { ..options, tool: handle.tool })
  response = editor.send(:press(pixel))
  expect response.phase == :grabbed and response.handle == handle
  expect response.pivot is none and response.changes.is_empty()
  editor
}

pub fn Editor.send(edit self, event: Event) -> Response {
  response = @gizmo.send(@scene, event)
  @scene.apply(response.changes)
  if response.pivot is some(change) { @gizmo.options.pivot = change.after }
  response
}

// Presses on a pixel of the handle, and returns that pixel.
pub fn Editor.grab(edit self, handle: Handle) -> Vec2 {
  for shape in @gizmo.shapes(@scene) {
    if shape.handle != handle { continue }
    for point in shape.points.reversed() {
      if @send(:move(point)).handle != handle { continue }
      expect @send(:press(point)).phase == :grabbed
      return point
    }
  }

  panic("{handle} can't be grabbed")
}

// Presses on some point of some handle, and returns that pixel. A ring that's all but edge-on runs
// through the pivot, and can't be grabbed there.
pub fn Editor.grab_any(edit self, edit rng: Rng) -> Vec2 {
  shapes = @gizmo.shapes(@scene)
  center = pixel_of(@scene.camera, pivot_of(@scene, @gizmo.options))
  hub = if @gizmo.options.tool == :rotate { @gizmo.options.size / 10.0 } else { 0.0 }
  points = shapes[rng.below(shapes.size)].points.filter(point => (point - center).length() >= hub)
  pointer = points[rng.below(points.size)]
  expect @send(:press(pointer)).phase == :grabbed
  pointer
}

// Makes a whole drag, by this many pixels right and up.
pub fn Editor.drag(edit self, handle: Handle, right: F64, up: F64) -> Response {
  start = @grab(handle)
  @send(:release(start + vec2(right, -up)))
}

// Makes a whole drag of a ring that faces the camera, from its right to its top.
pub fn Editor.quarter_turn(edit self, ring: Handle) -> Response {
  (center, radius) = (@center(), if ring == :rotate_view { 120.0 } else { 100.0 })
  expect @send(:press(center + vec2(radius, 0.0))).handle == ring
  @send(:release(center - vec2(0.0, radius)))
}

// Returns the pixel that the handles are drawn around.
fn Editor.center(self) -> Vec2 {
  shapes = @gizmo.shapes(@scene)
  middle = shapes.first_where(shape => shape.handle.grip is :center | :outer_ring)
  outline = middle?.points else panic("there are handles")
  (outline[0] + outline[outline.size / 2]) / 2.0
}

pub fn Editor.has_handles_at(self, pixel: Vec2) -> Bool { (@center() - pixel).length() < 1e-6 }

pub fn label_of(response: Response) -> Text {
  "{response.readout else panic("a drag has a readout")}"
}

pub fn Editor.transform(self, id: Int) -> Transform { @scene.objects[id].transform }

pub fn Editor.origin(self, id: Int) -> Vec3 { @scene.world(id).at }

// Returns the pivot, and every transform's bits, which tell 0 from -0 where `==` doesn't.
pub fn Editor.bits(self) -> (Pivot, List<List<u64>>) {
  transforms = @scene.objects.map((_, object) => {
    Transform { position, rotation, scale } = object.transform
    numbers = copy [position.x, position.y, position.z, scale.x, scale.y, scale.z][..]
    (numbers + rotation.parts).map(number => number.bits())
  })

  (@gizmo.options.pivot, transforms)
}
