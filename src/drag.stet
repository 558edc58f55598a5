// One drag, from the grab until it's released or canceled. Its gesture turns the pointer into a
// readout, and that's then applied to its subject.

import ./ancestry { Ancestry }
import ./geometry { Vec2, Vec3 }
import ./gesture { Gesture }
import ./grab { BadPointer, Grab }
import ./options { Snap }
import ./readout { Readout }
import ./scene { BadScene, Scene, are_apart }
import ./selection { Target, are_targets }
import ./snap { lands_on_grid, to_step }
import ./subject { Outcome, Subject, changes_nothing, is_one_each, keeps_positions, stays_within }

// The first three are as they were at the grab, and the rest as of the last move.
pub type Drag {
  pub readonly grab: Grab,
  pub readonly subject: Subject,
  pub readonly ancestry: Ancestry,
  pub readonly gesture: Gesture,
  pub readonly readout: Readout,
  pub readonly is_approximate: Bool = false,
}
  // A handle that's withdrawn is never grabbed.
  claim @grab.layout.offers(@grab.handle)
  // Each part suits the tool and the options.
  claim (@subject is :pivot(_)) == (@grab.handle.tool == :place)
  claim (@gesture is :turn(_)) == (@grab.handle.tool == :rotate)
  claim (@gesture is :stretch) == (@grab.handle.tool == :scale)
  claim (@readout is :rotated(_, _)) == (@grab.handle.tool == :rotate)
  claim @grab.layout.anchors_each()
  // No target carries another.
  claim @ancestry.separates(@subject.targets())
  // A move is never approximate.
  claim if @readout is :moved(_) { not @is_approximate }

pub fn Drag.new(scene: Scene, grab: Grab, take targets: List<Target>) -> Drag fails BadScene {
  proved require grab.layout.offers(grab.handle), grab.layout.anchors_each()
  proved require are_targets(scene, targets)

  ancestry = Ancestry.of(scene, targets)
  (gesture, readout) = Gesture.begin(grab)
  Drag { grab, subject: Subject.of(scene, grab, targets), ancestry, gesture, readout }
}

// Returns what the drag has done since the grab. A failure leaves the drag as it was.
pub fn Drag.follow(edit self, scene: Scene, pointer: Vec2, snap: Snap) -> Outcome
    fails BadScene | BadPointer {
  claim identical(@subject, old @subject)
  claim if fails { identical(self, old self) }
  claim if succeeds { is_one_each(@subject.targets(), result.changes) }
  claim if succeeds { are_apart(scene, result.changes) }
  claim if succeeds {
    every change in result.changes { change.is_harmless() }
  }

  claim if succeeds { stays_within(@grab.handle.tool, result.changes) }
  claim if succeeds and @is_about_each() { keeps_positions(result.changes) }
  claim if succeeds and pointer.is_finite() { @keeps_to_grid(@readout, snap) }
  claim if succeeds and @grab.handle.tool == :rotate { @has_turned(old self, pointer, snap) }
  claim if succeeds and (old self).rests_at(pointer) and not (snap.grid and (old self).has_slid()) {
    @rests_at(pointer) and changes_nothing(result.changes) and @has_slid() == (old self).has_slid()
  }

  claim if succeeds and @readout.is_nothing() and result.pivot is some(change) {
    identical(change.after, change.before)
  }

  @ancestry.check(scene)
  proof @ancestry.keeps_apart(scene, @subject.targets())

  (gesture, readout) = @gesture.led_to(@grab, pointer, snap)
  outcome = @subject.outcome(@grab, readout)
  @gesture = gesture
  @readout = readout
  @is_approximate = outcome.is_approximate
  outcome
}

pub spec fn Drag.has_targets_of(self, scene: Scene) -> Bool {
  targets = @subject.targets()
  if @grab.handle.tool == :place { targets.is_empty() } else { are_targets(scene, targets) }
}

pub spec fn Drag.is_about_each(self) -> Bool {
  @grab.layout.options.pivot is :each and @grab.handle.tool is :rotate | :scale
}

// The drag was grabbed at this pixel, and amounts to nothing so far.
pub spec fn Drag.rests_at(self, pixel: Vec2) -> Bool {
  pixel.is_finite()
    and @grab.pointer == pixel
    and @readout.is_nothing()
    and if @gesture is :turn(ring) { ring.pointer == pixel and ring.dial.degrees() == 0.0 }
}

// It moves or places, and is more than a click, so the grid may apply.
pub spec fn Drag.has_slid(self) -> Bool { @gesture is :slide }

// If the grid applies, and this readout moves the handles, it takes their center onto the grid.
pub spec fn Drag.keeps_to_grid(self, readout: Readout, snap: Snap) -> Bool {
  (:moved(by), some(step)) = (readout, snap.move) else return true
  not (snap.grid and @grab.layout.options.axes == :world)
    or by == Vec3.zero()
    or lands_on_grid(@grab.layout.frame.center, @grab.handle.grip, by, step)
}

// The ring has followed the pointer, and the readout is its dial's reading, snapped.
pub spec fn Drag.has_turned(self, earlier: Drag, pointer: Vec2, snap: Snap) -> Bool {
  (:turn(ring), :turn(was)) = (@gesture, earlier.gesture) else return false
  ring.follows(was, earlier.grab.layout, pointer)
    and @readout is :rotated(degrees, _)
    and identical(degrees, to_step(ring.dial.degrees(), snap.rotate))
}
