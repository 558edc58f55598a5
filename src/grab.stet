// Where a drag began, and what can be wrong with where the pointer goes from there.

import ./geometry { Vec2 }
import ./handle { Handle }
import ./layout { Layout }

// The layout is as it was at the grab. If it followed the scene, the drag's own changes would feed
// back into it.
pub data Grab { handle: Handle, layout: Layout, pointer: Vec2 }

// `too_far` also covers a placed pivot's numbers, and a move that would end behind the camera.
pub type BadPointer = not_finite | too_far

pub BadPointer is Shown {
  fn text(self) -> Text {
    match self {
      :not_finite => "the pointer's position isn't finite"
      :too_far => "the drag would take an object's transform past what its numbers can hold"
    }
  }
}
