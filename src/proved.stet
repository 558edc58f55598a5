// This file is only here for its proof, which is about a whole gesture. Callers can't import it.

import ./camera { Camera }
import ./geometry { Vec2 }
import ./gizmo { Event, Gizmo }
import ./options { Options }
import ./scene { Object, Scene }
import ./selection { Target, has_id }

// All that may happen before a cancel, short of a release or the caller's own edit of an object.
pub type Step =
  | press(Vec2)
  | move(Vec2)
  | set_options(Options)
  | set_camera(Camera)
  | select(List<Int>)

// After any steps, of which some may fail, a cancel leaves every object as it was at the start.
pub fn cancel_after(edit gizmo: Gizmo, edit scene: Scene, steps: [Step]) {
  require not gizmo.is_dragging()

  claim succeeds
  claim every id: Int {
    identical(scene.objects.get(id), (old scene.objects).get(id))
  }

  for step in steps {
    invariant can_restore(old scene.objects, scene.objects, gizmo.held())

    match step {
      :press(pointer) | :move(pointer) => {
        event: Event = if step is :press(_) { :press(pointer) } else { :move(pointer) }
        response = gizmo.send(scene, event) catch _ { continue }
        scene.apply(response.changes)
      }
      :set_options(options) => gizmo.options = options
      :set_camera(camera) => scene.camera = camera
      :select(ids) => scene.selected = ids
    }
  }

  response = gizmo.send(scene, :cancel)
  scene.apply(response.changes)
}

// Only the targets' transforms have changed, and the targets remember what they were.
spec fn can_restore(start: Map<Int, Object>, now: Map<Int, Object>, targets: [Target]) -> Bool {
  (every target in targets {
    start.get(target.id) is some(was)
      and identical(was.transform, target.before)
      and now.get(target.id) is some(object)
      and object.parent == was.parent
  }) and every id: Int { has_id(targets, id) or identical(now.get(id), start.get(id)) }
}
