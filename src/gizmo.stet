// Takes pointer events, and answers with new transforms and the shapes to draw.

import ./drag { Drag }
import ./frame { Frame }
import ./geometry { Vec2, Vec3 }
import ./grab { BadPointer, Grab }
import ./handle { Handle }
import ./layout { Layout }
import ./options { Options }
import ./picking
import ./pivot { PivotChange }
import ./readout { Readout }
import ./scene { BadScene, Change, Scene, are_apart }
import ./selection { Target, find_targets }
import ./shapes { Shape }
import ./subject { Outcome, changes_nothing, is_one_each, keeps_positions, stays_within }

// A position is in pixels from the viewport's top left, and may be outside it.
pub type Event = press(Vec2) | move(Vec2) | release(Vec2) | cancel

fn Event.position(self) -> Vec2? {
  match self {
    :press(pointer) | :move(pointer) | :release(pointer) => pointer
    :cancel => none
  }
}

// `ignored` means that the event had nothing to do with the handles, so the caller may use it to
// select something or to turn the camera.
pub type Phase = ignored | hovering | grabbed | dragging | finished | canceled

pub data Response {
  phase: Phase,
  handle: Handle? = none,
  changes: List<Change> = [],
  readout: Readout? = none,
  // Whether some edge of a held object is over a thousandth from where the readout would put it.
  is_approximate: Bool = false,
  // What a move, a release or a cancel does to the pivot option, while that's being placed.
  pivot: PivotChange? = none,
}

// The handles for one viewport. Between drags it remembers nothing about the scene.
pub type Gizmo { pub options: Options, drag: Drag? = none, pointer: Vec2? = none }

pub fn Gizmo.new(options: Options = Options {}) -> Gizmo { Gizmo { options } }

pub fn Gizmo.is_dragging(self) -> Bool { @drag is not none }

// Handles one event. It's up to the caller to apply the changes, as `Scene.apply` does, and to set
// a pivot that's been placed.
pub fn Gizmo.send(edit self, scene: Scene, event: Event) -> Response fails BadScene | BadPointer {
  spec was_dragging = (old self).is_dragging()
  spec was_held = (old self).held()

  claim if fails { identical(self, old self) }
  claim identical(@options, old @options)

  // Grabbing moves nothing, and only a drag does. With the grid, coming back to the grab is a drag.
  claim if succeeds and (event is :press(_) or not was_dragging) { result.changes.is_empty() }
  claim if succeeds
      and (old @drag) is some(was)
      and event.position() is some(pointer)
      and was.rests_at(pointer)
      and not (@options.snap.grid and was.has_slid()) {
    changes_nothing(result.changes)
      and if @drag is some(drag) { drag.rests_at(pointer) and drag.has_slid() == was.has_slid() }
  }

  // A drag holds each selected object that has no selected ancestor, and changes each just once.
  // One that places the pivot changes none.
  claim if not was_dragging and @drag is some(drag) {
    event is :press(_) and drag.has_targets_of(scene)
  }

  claim if was_dragging and event is :press(_) | :move(_) {
    @is_dragging() and identical(@held(), was_held)
  }

  // A drag keeps the handle, the camera and the options that it began with, and a release ends it.
  claim if (old @drag) is some(was) and @drag is some(drag) { identical(drag.grab, was.grab) }

  claim if not was_dragging and @drag is some(drag) {
    identical(drag.grab.layout.options, @options)
  }

  claim if succeeds and event is :release(_) { not @is_dragging() }

  claim if succeeds and event is not :press(_) { is_one_each(was_held, result.changes) }

  // Nothing is moved twice, whatever the caller has done to the scene since the grab.
  claim if succeeds and event is :move(_) | :release(_) { are_apart(scene, result.changes) }

  claim if succeeds and (old @drag) is some(was) {
    result.handle == was.grab.handle and stays_within(was.grab.handle.tool, result.changes)
  }

  claim if event is :cancel {
    succeeds and not @is_dragging() and changes_nothing(result.changes)
  } else if succeeds {
    every change in result.changes { change.is_harmless() }
  }

  // The readout is the drag's own, and a ring's comes from a dial that starts at 0 and never wraps.
  claim if succeeds and event is not :release(_) { identical(result.readout, @drag?.readout) }
  claim if not was_dragging and @drag is some(drag) {
    event is :press(pointer) and drag.rests_at(pointer) and not drag.has_slid()
  }

  // Only a turn or a stretch is ever approximate.
  claim if succeeds and result.is_approximate {
    result.readout is some(:rotated(_, _) | :scaled(_))
  }

  claim if event is :press(_) and was_dragging { identical(@drag, old @drag) }
  claim if succeeds
      and event is :move(pointer)
      and (old @drag) is some(was)
      and was.grab.handle.tool == :rotate {
    @drag is some(drag) and drag.has_turned(was, pointer, @options.snap)
  }

  // With the grid, a move or a release that takes the handles anywhere leaves their center on it.
  claim if succeeds and event is :move(_) | :release(_) and (old @drag) is some(was) {
    result.readout is some(readout) and was.keeps_to_grid(readout, @options.snap)
  }

  // With Each, turning and scaling leave every position as it was.
  claim if succeeds and (old @drag) is some(was) and was.is_about_each() {
    keeps_positions(result.changes)
  }

  // Placing changes no object, and only its moves, release and cancel give a pivot.
  spec was_placing = (old @drag)?.grab.handle.tool == :place

  claim if succeeds and was_placing { result.changes.is_empty() }
  claim if succeeds {
    (result.pivot is not none) == (was_placing and event is not :press(_))
  }

  claim if succeeds and (old @drag) is some(was) and result.pivot is some(change) {
    identical(change.before, was.grab.layout.options.pivot)
  }

  claim if succeeds
      and result.pivot is some(change)
      and (event is :cancel or result.readout == :moved(Vec3.zero())) {
    identical(change.after, change.before)
  }

  position = event.position()
  if position is some(pointer) and not pointer.is_finite() { fail BadPointer.not_finite }
  response = match event {
    :press(pointer) => @press(scene, pointer)
    :move(pointer) => @move(scene, pointer)
    :release(pointer) => @release(scene, pointer)
    :cancel => @cancel()
  }

  @pointer = position
  response
}

// Returns what to draw over the scene, from back to front.
pub fn Gizmo.shapes(self, scene: Scene) -> List<Shape> fails BadScene {
  if @drag is some(drag) { return shapes.draw_drag(scene.camera, drag) }

  layout = lay_out(scene, find_targets(scene), @options) else return []
  pointer = @pointer else return shapes.draw_all(layout)
  shapes.draw_all(layout, hovered: picking.pick(layout, pointer))
}

fn Gizmo.press(edit self, scene: Scene, pointer: Vec2) -> Response {
  // Starting again would lose the transforms that a cancel has to restore.
  if @drag is some(held) { return report(:dragging, held) }

  drag = start_drag(scene, @options, pointer) else return Response { phase: :ignored }
  response = report(:grabbed, drag)
  @drag = drag
  response
}

fn Gizmo.move(edit self, scene: Scene, pointer: Vec2) -> Response {
  if edit @drag is some(drag) {
    outcome = drag.follow(scene, pointer, @options.snap)
    return report_outcome(:dragging, drag, outcome)
  }

  layout = lay_out(scene, find_targets(scene), @options) else return Response { phase: :ignored }
  handle = picking.pick(layout, pointer)
  Response { phase: if handle is none { :ignored } else { :hovering }, handle }
}

fn Gizmo.release(edit self, scene: Scene, pointer: Vec2) -> Response {
  edit drag = @drag else return Response { phase: :ignored }
  outcome = drag.follow(scene, pointer, @options.snap)
  response = report_outcome(:finished, drag, outcome)
  @drag = none
  response
}

fn Gizmo.cancel(edit self) -> Response {
  drag = @drag.take() else return Response { phase: :ignored }
  Outcome { changes, pivot, .. } = drag.subject.undo(drag.grab)
  Response { phase: :canceled, handle: drag.grab.handle, changes, pivot }
}

// Returns where the handles are while none is held.
fn lay_out(scene: Scene, targets: [Target], options: Options) -> Layout? {
  claim if succeeds and result is some(layout) { layout.anchors_each() }

  Layout.of(scene.camera, try Frame.of(scene, targets, options), options)
}

// Returns the drag that a press here would start.
fn start_drag(scene: Scene, options: Options, pointer: Vec2) -> Drag? {
  claim if succeeds and result is some(drag) { drag.has_targets_of(scene) }

  targets = find_targets(scene)
  layout = try lay_out(scene, targets, options)
  handle = try picking.pick(layout, pointer)
  Drag.new(scene, Grab { handle, layout, pointer }, targets)
}

fn report(phase: Phase, drag: Drag) -> Response {
  Response {
    phase,
    handle: drag.grab.handle,
    readout: drag.readout,
    is_approximate: drag.is_approximate,
  }
}

fn report_outcome(phase: Phase, drag: Drag, take outcome: Outcome) -> Response {
  Outcome { changes, pivot, .. } = take outcome
  Response { ..report(phase, drag), changes, pivot }
}

// The objects that the drag is changing, as they were at the grab.
internal spec fn Gizmo.held(self) -> [Target] {
  if @drag is some(drag) { drag.subject.targets() } else { [] }
}

internal spec fn Gizmo.current(self) -> Drag? { @drag }
