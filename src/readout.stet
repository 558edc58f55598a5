// What a drag amounts to so far, and what that does to an object.

import ./geometry { Vec3 }
import ./scene { Transform }
import ./selection { Frame, Target }

// Each is the total since the grab. `moved` is in world units along each of the handles' axes.
pub type Readout = moved(Vec3)

pub Readout is Shown {
  fn text(self) -> Text {
    match self {
      :moved(by) => "x {number(by.x)}, y {number(by.y)}, z {number(by.z)}"
    }
  }
}

// Adding 0 turns -0 into 0.
fn number(value: F64) -> Text { (value.round_to(3) + 0.0).without_exponent() }

// Returns the target's new transform. It's worked out from the one at the grab, so errors don't
// build up over a drag, and a drag that amounts to nothing leaves every bit as it was.
internal fn Readout.apply(self, frame: Frame, target: Target) -> Transform {
  match self {
    :moved(by) => if by == Vec3.zero() {
      target.before
    } else {
      shift(target, frame.axes.apply(by))
    }
  }
}

// Moves the target by a step in the world.
fn shift(target: Target, step: Vec3) -> Transform {
  Transform { ..target.before, position: target.before.position + target.to_parent.apply(step) }
}
