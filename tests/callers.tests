// Code that a program which imports the package may hold. If this stops building, so would that.
// Only code that lists every case or every field of a type may have to change.

import handles { BadPointer, BadScene, Readout, Response }

fn object_at_fault(reason: BadScene) -> Int {
  match reason {
    :unknown_object(id) | :parent_cycle(id) | :bad_transform(id) | :flat_parent(id) => id
    :changed_parent(id) => id
  }
}

fn is_too_far(reason: BadPointer) -> Bool {
  match reason {
    :not_finite => false
    :too_far => true
  }
}

fn amount_of(readout: Readout) -> F64 {
  match readout {
    :moved(by) | :scaled(by) => by.length()
    :rotated(degrees, _) => degrees
  }
}

test "a caller can match every failure and readout, and make a response of its own" {
  expect object_at_fault(:flat_parent(3)) == 3 and is_too_far(:too_far)
  expect amount_of(:moved(handles.Vec3.zero())) == 0.0
  expect Response { phase: :ignored, handle: none, changes: [], readout: none }.phase == :ignored
}
