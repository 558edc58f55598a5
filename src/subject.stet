// What a drag acts on, and what a readout does to that.

import ./geometry { Vec3 }
import ./grab { BadPointer, Grab }
import ./handle { Tool }
import ./motion { Motion }
import ./pivot { PivotChange }
import ./placement { Placement }
import ./readout { Readout }
import ./scene { BadScene, Change, Scene }
import ./selection { Target }

// Each is as it was at the grab.
pub type Subject = objects(List<Target>) | pivot(Placement)

// What the caller has to apply, as a `Response` gives it.
pub data Outcome {
  changes: List<Change> = [],
  is_approximate: Bool = false,
  pivot: PivotChange? = none,
}

pub fn Subject.of(scene: Scene, grab: Grab, take targets: List<Target>) -> Subject fails BadScene {
  if grab.handle.tool != :place { return :objects(targets) }
  last = targets.last() else panic("there are no handles without a target")
  :pivot(Placement.of(scene, grab.layout.frame, last.id))
}

pub fn Subject.outcome(self, grab: Grab, readout: Readout) -> Outcome fails BadPointer {
  match self {
    :objects(targets) => change_objects(targets, grab, readout)
    :pivot(placement) => change_pivot(placement, grab, readout)
  }
}

fn change_objects(targets: [Target], grab: Grab, readout: Readout) -> Outcome {
  frame = grab.layout.frame
  motion = Motion.of(readout, frame, grab.handle.grip)
  changes = targets.map(target => {
    after = motion.apply(frame, target) else fail BadPointer.too_far
    Change { id: target.id, before: target.before, after }
  })

  if not changes.all(change => change.is_harmless()) { fail BadPointer.too_far }
  is_approximate = any at, target in targets {
    motion.is_approximate(frame, target, changes[at].after)
  }

  Outcome { changes, is_approximate }
}

fn change_pivot(placement: Placement, grab: Grab, readout: Readout) -> Outcome {
  before = grab.layout.options.pivot
  after = if readout is :moved(by) and by != Vec3.zero() {
    placement.moved(grab.layout.frame, by) else fail BadPointer.too_far
  } else {
    before
  }

  Outcome { pivot: PivotChange { before, after } }
}

// Returns what puts it back as it was at the grab.
pub fn Subject.undo(self, grab: Grab) -> Outcome {
  claim is_one_each(@targets(), result.changes) and changes_nothing(result.changes)

  match self {
    :objects(targets) => Outcome {
      changes: targets.map(target => {
        Change { id: target.id, before: target.before, after: target.before }
      }),
    }
    :pivot(_) => {
      before = grab.layout.options.pivot
      Outcome { pivot: PivotChange { before, after: before } }
    }
  }
}

pub spec fn Subject.targets(self) -> [Target] {
  if self is :objects(targets) { targets } else { [] }
}

// There's one change for each target, and no other.
pub spec fn is_one_each(targets: [Target], changes: [Change]) -> Bool {
  changes.size == targets.size and every i, target in targets {
    changes[i].id == target.id and identical(changes[i].before, target.before)
  }
}

pub spec fn changes_nothing(changes: [Change]) -> Bool {
  every change in changes { identical(change.after, change.before) }
}

pub spec fn keeps_positions(changes: [Change]) -> Bool {
  every change in changes { identical(change.after.position, change.before.position) }
}

// Only a rotation turns an object, and only a scaling resizes it.
pub spec fn stays_within(tool: Tool, changes: [Change]) -> Bool {
  every change in changes {
    (tool == :rotate or identical(change.after.rotation, change.before.rotation))
      and (tool == :scale or identical(change.after.scale, change.before.scale))
  }
}
