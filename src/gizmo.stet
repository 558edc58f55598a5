// Takes pointer events, and answers with new transforms and the shapes to draw.

import ./drag { Drag }
import ./frame { Frame }
import ./geometry { Vec2, Vec3 }
import ./grab { BadPointer, Grab }
import ./handle { Handle }
import ./layout { Layout }
import ./options { Options }
import ./picking
import ./pivot { PivotChange }
import ./readout { Readout }
import ./scene { BadScene, Change, Scene, are_apart }
import ./selection { Target, find_targets }
import ./shapes { Shape }
import ./subject { Outcome, changes_nothing, is_one_each, keeps_positions, stays_within }

// A position is in pixels from the viewport's top left, and may be outside it.
pub type Event = press(Vec2) | move(Vec2) | release(Vec2) | cancel

fn Event.position(self) -> Vec2? {
  match self {
    :press(pointer) | :move(pointer) | :release(pointer) => pointer
    :cancel => none
  }
}

// `ignored` means that the event had nothing to do with the handles, so the caller may use it to
// select something or to turn the camera.
pub type Phase = ignored | hovering | grabbed | dragging | finished | canceled

pub data Response {
  phase: Phase,
  handle: Handle? = none,
  changes: List<Change> = [],
  readout: Readout? = none,
  // Whether some edge of a held object is over a thousandth from where the readout would put it.
  is_approximate: Bool = false,
  // What a move, a release or a cancel does to the pivot option, while that's being placed.
  pivot: PivotChange? = none,
}

// The handles for one viewport. Between drags it remembers nothing about the scene.
pub type Gizmo { pub options: Options, drag: Drag? = none, pointer: Vec2? = none }

pub fn Gizmo.new(options: Options = Options {}) -> Gizmo { Gizmo { options } }

pub fn Gizmo.is_dragging(self) -> Bool { @drag is not none }

// Handles one event. It's up to the caller to apply the changes, as `Scene.apply` does, and to set
// a pivot that's been placed.
pub fn Gizmo.send(edit self, scene: Scene, event: Event) -> Response fails BadScene | BadPointer {
  spec was_dragging = (old self).is_dragging()
  spec was_held = (old self).held()
  spec was_placing = (old @drag)?.grab.handle.tool == :place

  // A failure changes nothing, and no event changes the options.
  claim if fails { identical(self, old self) }
  claim identical(@options, old @options)

  // Only a press begins a drag. That has the options of the moment, and amounts to nothing so far.
  // It holds each selected object that has no selected ancestor, unless it places the pivot.
  claim if not was_dragging and @drag is some(drag) {
    event is :press(pointer)
      and identical(drag.grab.layout.options, @options)
      and drag.rests_at(pointer)
      and not drag.has_slid()
      and drag.has_targets_of(scene)
  }

  // A drag keeps the handle, the camera, the options and the objects that it began with. Another
  // press makes no difference to it, and a release ends it.
  claim if (old @drag) is some(was) and @drag is some(drag) { identical(drag.grab, was.grab) }
  claim if was_dragging and event is :press(_) | :move(_) {
    @is_dragging() and identical(@held(), was_held)
  }

  claim if was_dragging and event is :press(_) { identical(@drag, old @drag) }
  claim if succeeds and event is :release(_) { not @is_dragging() }

  // A response gives the drag's own handle and readout.
  claim if succeeds and (old @drag) is some(was) { result.handle == was.grab.handle }
  claim if succeeds and event is not :release(_) { identical(result.readout, @drag?.readout) }

  // Grabbing moves nothing, and only a drag does. With the grid, coming back to the grab is a drag.
  claim if succeeds and (event is :press(_) or not was_dragging) { result.changes.is_empty() }
  claim if succeeds
      and (old @drag) is some(was)
      and event.position() is some(pointer)
      and was.rests_at(pointer)
      and not (@options.snap.grid and was.has_slid()) {
    changes_nothing(result.changes)
      and (if result.pivot is some(change) { identical(change.after, change.before) })
      and if @drag is some(drag) { drag.rests_at(pointer) and drag.has_slid() == was.has_slid() }
  }

  // A cancel never fails, ends the drag and puts every object back.
  claim if event is :cancel {
    succeeds and not @is_dragging() and changes_nothing(result.changes)
  }

  // Each held object is changed just once, whatever the caller has done to the scene since the
  // grab.
  claim if succeeds and event is not :press(_) { is_one_each(was_held, result.changes) }
  claim if succeeds and event is :move(_) | :release(_) { are_apart(scene, result.changes) }

  // A drag ruins no transform, and a handle keeps to its tool.
  claim if succeeds and event is not :cancel {
    every change in result.changes { change.is_harmless() }
  }

  claim if succeeds and (old @drag) is some(was) {
    stays_within(was.grab.handle.tool, result.changes)
  }

  // A ring's readout comes from a dial that never wraps, and never outruns the pointer.
  claim if succeeds
      and event is :move(pointer)
      and (old @drag) is some(was)
      and was.grab.handle.tool == :rotate {
    @drag is some(drag) and drag.has_turned(was, pointer, @options.snap)
  }

  // Only a turn or a stretch is ever approximate.
  claim if succeeds and result.is_approximate {
    result.readout is some(:rotated(_, _) | :scaled(_))
  }

  // With Each, turning and scaling leave every position as it was.
  claim if succeeds and (old @drag) is some(was) and was.is_about_each() {
    keeps_positions(result.changes)
  }

  // With the grid, a move or a release that takes the handles anywhere leaves their center on it.
  claim if succeeds and event is :move(_) | :release(_) and (old @drag) is some(was) {
    result.readout is some(readout) and was.keeps_to_grid(readout, @options.snap)
  }

  // Placing changes no object, and only its moves, release and cancel give a pivot. That starts
  // from the one at the grab, and goes back to it on a cancel or while the readout is all zeros.
  claim if succeeds and was_placing { result.changes.is_empty() }
  claim if succeeds {
    (result.pivot is not none) == (was_placing and event is not :press(_))
  }

  claim if succeeds and (old @drag) is some(was) and result.pivot is some(change) {
    identical(change.before, was.grab.layout.options.pivot)
  }

  claim if succeeds
      and result.pivot is some(change)
      and (event is :cancel or result.readout == :moved(Vec3.zero())) {
    identical(change.after, change.before)
  }

  position = event.position()
  if position is some(pointer) and not pointer.is_finite() { fail BadPointer.not_finite }
  response = match event {
    :press(pointer) => @press(scene, pointer)
    :move(pointer) => @move(scene, pointer)
    :release(pointer) => @release(scene, pointer)
    :cancel => @cancel()
  }

  @pointer = position
  response
}

// Returns what to draw over the scene, from back to front.
pub fn Gizmo.shapes(self, scene: Scene) -> List<Shape> fails BadScene {
  if @drag is some(drag) { return shapes.draw_drag(scene.camera, drag) }

  layout = lay_out(scene, find_targets(scene), @options) else return []
  pointer = @pointer else return shapes.draw_all(layout)
  shapes.draw_all(layout, hovered: picking.pick(layout, pointer))
}

fn Gizmo.press(edit self, scene: Scene, pointer: Vec2) -> Response {
  // Starting again would lose the transforms that a cancel has to restore.
  if @drag is some(held) { return report(:dragging, held) }

  drag = start_drag(scene, @options, pointer) else return Response { phase: :ignored }
  response = report(:grabbed, drag)
  @drag = drag
  response
}

fn Gizmo.move(edit self, scene: Scene, pointer: Vec2) -> Response {
  if edit @drag is some(drag) {
    outcome = drag.follow(scene, pointer, @options.snap)
    return report_outcome(:dragging, drag, outcome)
  }

  layout = lay_out(scene, find_targets(scene), @options) else return Response { phase: :ignored }
  handle = picking.pick(layout, pointer)
  Response { phase: if handle is none { :ignored } else { :hovering }, handle }
}

fn Gizmo.release(edit self, scene: Scene, pointer: Vec2) -> Response {
  edit drag = @drag else return Response { phase: :ignored }
  outcome = drag.follow(scene, pointer, @options.snap)
  response = report_outcome(:finished, drag, outcome)
  @drag = none
  response
}

fn Gizmo.cancel(edit self) -> Response {
  drag = @drag.take() else return Response { phase: :ignored }
  Outcome { changes, pivot, .. } = drag.subject.undo(drag.grab)
  Response { phase: :canceled, handle: drag.grab.handle, changes, pivot }
}

// Returns where the handles are while none is held.
fn lay_out(scene: Scene, targets: [Target], options: Options) -> Layout? {
  claim if succeeds and result is some(layout) { layout.anchors_each() }

  Layout.of(scene.camera, try Frame.of(scene, targets, options), options)
}

// Returns the drag that a press here would start.
fn start_drag(scene: Scene, options: Options, pointer: Vec2) -> Drag? {
  claim if succeeds and result is some(drag) { drag.has_targets_of(scene) }

  targets = find_targets(scene)
  layout = try lay_out(scene, targets, options)
  handle = try picking.pick(layout, pointer)
  Drag.new(scene, Grab { handle, layout, pointer }, targets)
}

fn report(phase: Phase, drag: Drag) -> Response {
  Response {
    phase,
    handle: drag.grab.handle,
    readout: drag.readout,
    is_approximate: drag.is_approximate,
  }
}

fn report_outcome(phase: Phase, drag: Drag, take outcome: Outcome) -> Response {
  Outcome { changes, pivot, .. } = take outcome
  Response { ..report(phase, drag), changes, pivot }
}

// The objects that the drag is changing, as they were at the grab.
internal spec fn Gizmo.held(self) -> [Target] {
  if @drag is some(drag) { drag.subject.targets() } else { [] }
}

internal spec fn Gizmo.current(self) -> Drag? { @drag }
