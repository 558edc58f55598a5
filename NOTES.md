# Notes

## Open questions
- **Should a changed parent have its own case of `BadScene`?** It's reported as `bad_transform`, which
  during a drag means nothing else, and that case's message names it as one of three causes. A case of
  its own would read better, but a program that matches every case of `BadScene` would stop building.
- **May a program that takes a `Response` apart need a `..`?** `is_approximate` is a new field, so a
  pattern that lists the other four and has no `..` no longer builds. Any field would do that, and the
  four don't hold enough to work the answer out from.
- **Does rule 7 cover rounding, and edits to an ancestor?** A move is never approximate, and an edit is
  no failure, so two cases get no warning. An object at x = 1e15 stays put when the readout says
  "x 0.04", since its position can't hold that. And a drag works from the ancestors' transforms at the
  grab, so if a parent is doubled in size meanwhile, "x 1" takes its child 2 units. The alternative is
  to refuse those events.

## Rules that must always hold
1. Grabbing a handle never moves the object.
2. Canceling a drag puts every object back exactly as it was.
3. Rotation counts whole turns: twice around reads 720°, and never wraps back to 0°.
4. When a parent and its child are both selected, the child is moved only once. No object is moved
   twice, whatever parents the caller changes during the drag.
5. No drag flings an object away or ruins its transform. A handle that's seen nearly end-on can't be
   grabbed, and no pointer position yields a NaN or an infinity.
6. An object moves only in the way that its handle allows, and by the amount in the readout. That always
   holds for the origin of an object that the drag changes. It holds for the rest of it, and for its
   children, except in two cases where that would take a skew:
   - Scaled along an axis that isn't one of its own, each of its edges keeps its direction, and gets
     the length that the exact stretch would give it.
   - Rotated inside an unevenly scaled parent, it turns about the ring's axis by the readout's angle
     as that's measured in the parent's space.
7. Unless the response says that it's approximate, every held object has done what the readout says, to
   a thousandth. That's as far as its numbers can hold, and by its ancestors' transforms at the grab.
8. Scaling a group never changes a member's distance from the pivot, or any of its scales, by more than
   the readout's factor.

## Other rules
- A readout is approximate when some edge of a held object, as a vector in the world, differs from the
  exact turn or stretch of that edge by more than a thousandth of the exact one's length. A move's never
  is. The drag is allowed either way, and its label is the same.
- A move's label has three places, or as many more, up to nine, as give its largest distance three
  significant digits. All three distances are rounded to that many, without trailing zeros.
- "End-on" covers an arrow that points at the camera, and a plane or a ring that's seen edge-on.
- Perspective stretches the handles as it does the object, so a 100-pixel arrow is 141 long at the side
  of a 60° view that's 16 by 9.
- `reach` is 20 by default, and comes before snapping, which may add half a step.
- A drag overwrites the caller's edits to a held object's transform.
- With several objects selected, the handles sit at the mean of their origins, and local axes are those
  of the one selected last. An object that has a selected ancestor counts for neither, and one that's
  listed twice counts where it's first listed.
- Local axes follow the object's edges as its parents mirror or skew them, and ignore its own scale.
- When more than one object is held, local axes are squared up, for every tool. The x axis keeps its
  direction. The y axis is at right angles to it, in the plane of the x and y edges, on the y edge's
  side. The z axis is at right angles to both, on the z edge's side, so a mirror stays a mirror.
- An ancestor counts as flat if, in the world, it has under 5e-13 of the volume of a cube on its
  longest edge. So a scale of (1, 1e-12, 1) or (1, 1e-6, 1e-6) is allowed, and (1, 1e-13, 1) isn't.
- Snapping counts steps from the grab, and not from the world's origin. A snapped drag of the center
  steps along all three axes, so it may leave the view's plane.
- A move never takes the pivot behind the camera. If the nearest step would, it snaps to the nearest
  one that's in front.
- A drag keeps the camera, the selection and the options that it began with, apart from `snap`.
- A press during a drag changes nothing, and the drag goes on. So does a release that fails.
- A move or a release fails, and names the object, while a held object or an ancestor of one has a
  different parent than at the grab. Gaining or losing a parent counts. The drag goes on if the parent
  is put back, and a cancel still works, though it restores only transforms.
- Deleting an object during a drag is no failure, and nor is editing a transform. One that's deleted
  stays deleted, and the ancestors that it had at the grab still have to keep their parents.
- A ring follows the pointer's angle about the pivot, and holds still while the pointer is within a
  tenth of an arrow's length of it, where it can't be grabbed either. Only a slanted ring's near
  side is drawn or grabbed.
- Where the pointer's angle changes faster than a ring may turn, which is 6° a pixel at the default
  size, the ring trails it and catches up as the pointer moves on. No turn is lost meanwhile, but
  a release ends the drag at the angle that it has reached.
- Scaling never flattens or mirrors an object, and is refused if a scale would round to 0. The center
  grows it when dragged right or up, and a plane scales its two axes by the same factor.
- A snapped scaling stops at the last step that's over 0 and isn't under `least_factor`.
- A plane is withdrawn by how much of its area is seen, so one whose axes are skewed goes sooner.
- Handles fade before they're withdrawn. During a drag only the held one is drawn, even if it's end-on.
- With perspective, there are no handles if the pivot is behind the camera or within 0.6° of level
  with it. Without perspective, depth doesn't hide them.
- A cancel with nothing held clears the highlight.
