// A stand-in for a scene editor, which uses the package as a caller would.

import handles { Event, Gizmo, Handle, Options, Response, Scene, Transform, Vec2, Vec3 }
import vectors { vec2 }

pub data Editor { scene: Scene, gizmo: Gizmo }

pub fn Editor.new(scene: Scene, options: Options = Options {}) -> Editor {
  Editor { scene, gizmo: Gizmo.new(options) }
}

pub fn Editor.send(edit self, event: Event) -> Response {
  response = @gizmo.send(@scene, event)
  @scene.apply(response.changes)
  response
}

// Presses on a pixel of the handle, and returns that pixel.
pub fn Editor.grab(edit self, handle: Handle) -> Vec2 {
  for shape in @gizmo.shapes(@scene) {
    if shape.handle != handle { continue }
    for point in shape.points.reversed() {
      if @send(:move(point)).handle != handle { continue }
      expect @send(:press(point)).phase == :grabbed
      return point
    }
  }

  panic("{handle} can't be grabbed")
}

// Makes a whole drag, by this many pixels right and up.
pub fn Editor.drag(edit self, handle: Handle, right: F64, up: F64) -> Response {
  start = @grab(handle)
  @send(:release(start + vec2(right, -up)))
}

pub fn Editor.transform(self, id: Int) -> Transform { @scene.objects[id].transform }

pub fn Editor.origin(self, id: Int) -> Vec3 { @scene.world(id).at }

// Returns every transform's bits, which tell 0 from -0 where `==` doesn't.
pub fn Editor.bits(self) -> List<List<u64>> {
  @scene.objects.map((_, object) => {
    Transform { position, rotation, scale } = object.transform
    numbers = copy [position.x, position.y, position.z, scale.x, scale.y, scale.z][..]
    (numbers + rotation.parts).map(number => number.bits())
  })
}
