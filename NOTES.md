# Notes

## Rules that must always hold
1. Grabbing a handle never moves the object.
2. Canceling a drag puts every object back exactly as it was.
3. Rotation counts whole turns: twice around reads 720°, and never wraps back to 0°.
4. When a parent and its child are both selected, the child is moved only once. No object is moved
   twice, whatever parents the caller changes during the drag.
5. No drag flings an object away or ruins its transform. A handle that's seen nearly end-on can't be
   grabbed, and no pointer position yields a NaN or an infinity.
6. An object moves only in the way that its handle allows, and by the amount in the readout. That always
   holds for the origin of an object that the drag changes, apart from rule 9. It holds for the rest of
   it, and for its children, except in two cases where that would take a skew:
   - Scaled along an axis that isn't one of its own, each of its edges keeps its direction, and gets
     the length that the exact stretch would give it.
   - Rotated inside an unevenly scaled parent, it turns about the ring's axis by the readout's angle
     as that's measured in the parent's space.
7. Unless the response says that it's approximate, every held object has done what the readout says, to
   a thousandth. That's as far as its numbers can hold, and by its ancestors' transforms at the grab.
8. Scaling a group never changes a member's distance from the pivot, or any of its scales, by more than
   the readout's factor.
9. Turning or scaling never shifts an attached point, beyond rounding, even when it's approximate. The
   held object that carries the point gets whatever position keeps it still. For that object alone, this
   outranks what rules 5 to 8 say of where an origin goes, though it still has to be finite.
10. With Each, turning or scaling leaves every position exactly as it was.
11. Placing the pivot never changes an object. Grabbing or canceling leaves the pivot exactly as it was.
12. When a drag with the grid has moved the handles, their center is on the grid, to within rounding, along
    each axis that the held handle moves.
13. A tie snaps the same way, whatever the camera, the direction of the drag or the size of the group.
14. Under any ancestors that aren't flat, a ring turns an object in the readout's direction.
15. While the pivot's object is missing, every tool works as with Mean, and the pivot option survives.

## Other rules
- A readout is approximate when some edge of a held object, as a vector in the world, differs from the
  exact turn or stretch of that edge by more than a thousandth of the exact one's length. A move's never
  is. The drag is allowed either way, and its label is the same.
- A move's label has three places, or as many more, up to nine, as give its largest distance three
  significant digits. All three distances are rounded to that many, without trailing zeros.
- "End-on" covers an arrow that points at the camera, and a plane or a ring that's seen edge-on.
- Perspective stretches the handles as it does the object, so a 100-pixel arrow is 141 long at the side
  of a 60° view that's 16 by 9.
- `reach` is 20 by default, and comes before snapping, which may add half a step.
- A drag overwrites the caller's edits to a held object's transform.
- The held objects are those that are selected and have no selected ancestor. The last object is the one
  of them that was selected last, and gives the local axes. One that's listed twice counts where it's
  first listed.
- The handles sit at the pivot. That's the mean of the held origins with Mean, the last object's origin
  with Last or Each, or a given point. With nothing selected, a point's object isn't looked up.
- With Each and local axes, an object turns and scales on the axes that it would have if held alone, and
  is judged approximate by those. The outer ring's axis, and a move's direction, are the same for all.
  The readout's axis is that of the ring that's drawn.
- A point is attached if its object is held or is under one that is, and is otherwise loose. With a loose
  point the move tool uses Mean, though it still fails if the point's object is broken or lacks an ancestor.
- A drag that begins while a point's object is missing goes by Mean to its end, even if the object returns.
  Placing then gives a point as it does from Mean, and the pivot at the grab is still the old point.
- A point's object isn't broken for being under a flat ancestor, though a held object there is refused,
  and the whole selection with it.
- A point whose place in the world is too far off for its numbers to hold has no handles.
- Placing keeps a point in its space, and makes Mean, Last or Each a point in the last object's space.
  It gives a point in the world instead if a child of that object would be refused for a flat ancestor.
  While all three distances are 0, the pivot is the one at the grab.
- Local axes follow the object's edges as its parents mirror or skew them, and ignore its own scale.
- The handles' local axes are squared up when more than one object is held, or they sit at a loose point.
  The x axis keeps its direction. The y axis is at right angles to it, in the plane of the x and y edges,
  on the y edge's side. The z axis is at right angles to both, on the z edge's side, so a mirror stays a
  mirror.
- An ancestor counts as flat if, in the world, it has under 5e-13 of the volume of a cube on its
  longest edge. So a scale of (1, 1e-12, 1) or (1, 1e-6, 1e-6) is allowed, and (1, 1e-13, 1) isn't.
- Snapping counts steps from the grab, unless the grid applies. It does when it's on, there's a move step,
  and the drag moves or places along the world's axes.
- The grid's lines are the whole multiples of the move step, from the world's origin. The handles' center
  goes to the line that's nearest to where a smooth drag would put it. Every held object goes the same
  distance, which is the readout.
- The grid moves nothing until the pointer has left the pixel of the grab. After that it applies everywhere,
  even back on that pixel.
- A center that's within rounding of its line already stays just where it is, so that distance is 0.
- A snapped drag of the center steps along all three axes, so it may leave the view's plane.
- A move never takes the pivot behind the camera. If the nearest step or line would, it snaps to the
  nearest one that's in front, of those within a step along each axis. If several tie for that, it takes
  the one that's farthest from where the steps count from.
- A drag keeps the camera, the selection and the options that it began with, apart from `snap`.
- A press during a drag changes nothing, and the drag goes on. So does a release that fails.
- A move or a release fails, and names the object, while a held object or an ancestor of one has a
  different parent than at the grab. Gaining or losing a parent counts. The drag goes on if the parent
  is put back, and a cancel still works, though it restores no parent. That goes for placing too.
- Deleting an object during a drag is no failure, and nor is editing a transform. One that's deleted
  stays deleted, and the ancestors that it had at the grab still have to keep their parents. If it's a
  point's object, the drag goes on about the same place, and placing still gives a point in its space.
- Nor is it a failure if a point's object gets a new parent, unless it's held or is an ancestor of one
  that is. The drag goes on about the same place, so the point may no longer be there.
- A ring follows the pointer's angle about the pivot, and holds still while the pointer is within a
  tenth of an arrow's length of it, where it can't be grabbed either. Only a slanted ring's near
  side is drawn or grabbed.
- Where the pointer's angle changes faster than a ring may turn, which is 6° a pixel at the default
  size, the ring trails it and catches up as the pointer moves on. No turn is lost meanwhile, but
  a release ends the drag at the angle that it has reached.
- Scaling never flattens or mirrors an object, and is refused if a scale would round to 0. The center
  grows it when dragged right or up, and a plane scales its two axes by the same factor.
- A snapped scaling stops at the last step that's over 0 and isn't under `least_factor`.
- A plane is withdrawn by how much of its area is seen, so one whose axes are skewed goes sooner.
- Handles fade before they're withdrawn. During a drag only the held one is drawn, even if it's end-on.
- With perspective, there are no handles if the pivot is behind the camera or within 0.6° of level
  with it. Without perspective, depth doesn't hide them.
- A cancel with nothing held clears the highlight.
