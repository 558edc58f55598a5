// One drag, from the grab until it's released or canceled.

import ./geometry { Vec2, Vec3 }
import ./handle { Handle }
import ./layout { Layout }
import ./options { Snap }
import ./readout { Readout }
import ./scene { Change }
import ./selection { Target }
import ./slide
import ./snap { to_step }

pub type BadPointer = not_finite | too_far

pub BadPointer is Shown {
  fn text(self) -> Text {
    match self {
      :not_finite => "the pointer's position isn't finite"
      :too_far => "the drag would overflow an object's transform"
    }
  }
}

// The layout and the targets are as they were at the grab. If they followed the scene, the drag's
// own changes would feed back into it.
pub type Drag {
  pub readonly handle: Handle,
  pub readonly layout: Layout,
  pub readonly targets: List<Target>,
  pub readonly readout: Readout,
  grabbed_at: Vec2,
}

pub fn Drag.new(handle: Handle, layout: Layout, take targets: List<Target>, pointer: Vec2) -> Drag {
  Drag { handle, layout, targets, readout: :moved(Vec3.zero()), grabbed_at: pointer }
}

// Returns each target's new transform. A failure leaves the drag as it was.
pub fn Drag.follow(edit self, pointer: Vec2, snap: Snap) -> List<Change> fails BadPointer {
  distances = slide.distances(@layout, @handle.grip, pointer - @grabbed_at)
  readout = Readout.moved(distances.map(distance => to_step(distance, snap.move)))
  changes = @targets.map(target => {
    Change { id: target.id, before: target.before, after: readout.apply(@layout.frame, target) }
  })

  if not changes.all(change => change.after.is_finite()) { fail BadPointer.too_far }
  @readout = readout
  changes
}

// Returns the changes that put every target back.
pub fn Drag.undo(self) -> List<Change> {
  @targets.map(target => Change { id: target.id, before: target.before, after: target.before })
}
