// This file is only here for its proofs, which are about several events. Callers can't import it.

import ./camera { Camera }
import ./dial { Dial }
import ./geometry { Vec2 }
import ./gizmo { Event, Gizmo, Response }
import ./options { Options, Positive }
import ./scene { Object, Scene }
import ./selection { Target, has_id }
import ./snap { is_rounded, to_step }

// All that may happen to a gizmo and its scene, short of the caller's own edit of an object.
pub type Step = send(Event) | set_options(Options) | set_camera(Camera) | select(List<Int>)

// An event that fails is passed over.
fn play(edit gizmo: Gizmo, edit scene: Scene, step: Step) {
  match step {
    :send(event) => {
      response = gizmo.send(scene, event) catch _ { return }
      scene.apply(response.changes)
    }
    :set_options(options) => gizmo.options = options
    :set_camera(camera) => scene.camera = camera
    :select(ids) => scene.selected = ids
  }
}

// After any steps but a release, a cancel leaves every object as it was at the start.
pub fn cancel_restores_objects(edit gizmo: Gizmo, edit scene: Scene, steps: [Step]) {
  require not gizmo.is_dragging()
  require every step in steps { step is not :send(:release(_)) }

  claim succeeds
  claim every id: Int {
    identical(scene.objects.get(id), (old scene.objects).get(id))
  }

  for step in steps {
    invariant can_restore(old scene.objects, scene.objects, gizmo.held())

    play(edit gizmo, edit scene, step)
  }

  response = gizmo.send(scene, :cancel)
  scene.apply(response.changes)
}

// Only the targets' transforms have changed, and the targets remember what they were.
spec fn can_restore(start: Map<Int, Object>, now: Map<Int, Object>, targets: [Target]) -> Bool {
  (every target in targets {
    start.get(target.id) is some(was)
      and identical(was.transform, target.before)
      and now.get(target.id) is some(object)
      and object.parent == was.parent
  }) and every id: Int { has_id(targets, id) or identical(now.get(id), start.get(id)) }
}

// However a handle is grabbed, held and let go, no object moves unless the pointer does.
pub fn still_pointer_moves_nothing(
  edit gizmo: Gizmo,
  edit scene: Scene,
  pointer: Vec2,
  steps: [Step],
) {
  require not gizmo.is_dragging()
  proved require every step in steps {
    if step is :send(:press(at) | :move(at) | :release(at)) { identical(at, pointer) }
  }

  claim every id: Int {
    identical(scene.objects.get(id), (old scene.objects).get(id))
  }

  for step in steps {
    invariant every id: Int {
      identical(scene.objects.get(id), (old scene.objects).get(id))
    }

    invariant can_restore(old scene.objects, scene.objects, gizmo.held())
    invariant if gizmo.current() is some(drag) { drag.rests_at(pointer) and not drag.has_slid() }

    play(edit gizmo, edit scene, step)
  }
}

// Grabs a handle, moves along a path, and then cancels, or lets go where it grabbed. If the pivot
// is set as each response says, it ends as it began after a cancel, or if the pointer never left.
pub fn cancel_or_click_keeps_pivot(
  edit gizmo: Gizmo,
  scene: Scene,
  grab: Vec2,
  path: [Vec2],
  cancels: Bool,
) {
  require not gizmo.is_dragging()

  spec start = (old gizmo).options.pivot
  spec stays = every pointer in path { identical(pointer, grab) }

  claim if cancels or stays { identical(gizmo.options.pivot, start) }

  send_and_set(edit gizmo, scene, :press(grab))
  for pointer in path {
    invariant if gizmo.current() is some(drag) {
      identical(drag.grab.layout.options.pivot, start)
        and (not stays or (drag.rests_at(grab) and not drag.has_slid()))
    }

    invariant if stays or gizmo.current()?.grab.handle.tool != :place {
      identical(gizmo.options.pivot, start)
    }

    send_and_set(edit gizmo, scene, :move(pointer))
  }

  send_and_set(edit gizmo, scene, if cancels { :cancel } else { :release(grab) })
}

fn send_and_set(edit gizmo: Gizmo, scene: Scene, event: Event) {
  response = gizmo.send(scene, event) catch _ { return }
  if response.pivot is some(change) { gizmo.options.pivot = change.after }
}

// Returns the responses at two pixels in a row. The first is a press, unless a handle is held.
pub fn ring_never_jumps(
  edit gizmo: Gizmo,
  scene: Scene,
  first: Vec2,
  second: Vec2,
) -> (Response, Response) {
  spec step = (old gizmo).options.snap.rotate

  // A ring's readout never jumps by more than half a turn and a step, for up to a million turns.
  claim if succeeds and result.0.readout is some(:rotated(from, _)) and from.abs() <= 360e6 {
    result.1.readout is some(:rotated(to, _)) and is_no_jump(from, to, step)
  }

  event: Event = if gizmo.is_dragging() { :move(first) } else { :press(first) }
  response = gizmo.send(scene, event)
  spec before = gizmo.current()
  next = gizmo.send(scene, :move(second))
  proof if before is some(was)
      and gizmo.current() is some(now)
      and (was.gesture, now.gesture) is (:turn(earlier), :turn(later))
      and was.readout is :rotated(from, _)
      and from.abs() <= 360e6 {
    no_jump(from, earlier.dial, later.dial, earlier.sweep_allowed(was.grab.layout, second), step)
  }

  (response, next)
}

spec fn is_no_jump(from: F64, to: F64, step: Positive?) -> Bool {
  size = step else return (to - from).abs() <= 180.001
  if 0.001 <= size <= 360.0 { (to - from).abs() <= 180.001 + size } else { true }
}

proof fn no_jump(from: F64, earlier: Dial, later: Dial, most: F64, step: Positive?) {
  require from.abs() <= 360e6, from == to_step(earlier.degrees(), step)

  claim if identical(later, earlier) or later.follows(earlier, most) {
    is_no_jump(from, to_step(later.degrees(), step), step)
  }

  if step is some(size)
      and 0.001 <= size <= 360.0
      and (identical(later, earlier) or later.follows(earlier, most)) {
    prove earlier.degrees().abs() <= 361e6
    to = to_step(later.degrees(), step)
    snapping_adds_a_step(earlier.degrees(), later.degrees(), from, to, size)
  }
}

proof fn snapping_adds_a_step(earlier: F64, later: F64, from: F64, to: F64, size: F64) {
  require 0.001 <= size <= 360.0, earlier.abs() <= 361e6, (later - earlier).abs() <= 180.0001
  require is_rounded(earlier, from, size), is_rounded(later, to, size)

  claim (to - from).abs() <= 180.001 + size
}

// Returns the responses to a move and to a release, each in place of the other, or none for one
// that fails.
pub fn release_is_a_last_move(gizmo: Gizmo, scene: Scene, pointer: Vec2) -> (Response?, Response?) {
  require gizmo.is_dragging()

  claim match result {
    (some(moved), some(released)) => identical(moved.readout, released.readout)
      and identical(moved.changes, released.changes)
      and identical(moved.pivot, released.pivot)
      and moved.is_approximate == released.is_approximate
    (none, none) => true
    else => false
  }

  (response_to(gizmo, scene, :move(pointer)), response_to(gizmo, scene, :release(pointer)))
}

fn response_to(gizmo: Gizmo, scene: Scene, event: Event) -> Response? {
  var trial = copy gizmo
  trial.send(scene, event) catch _ { return none }
}
