# Notes

## Rules that must always hold
1. Grabbing a handle never moves the object or the pivot.
2. Canceling a drag puts every object, and the pivot, back exactly as it was.
3. Rotation counts whole turns: twice around reads 720°, and never wraps back to 0°.
4. When a parent and its child are both selected, the child is moved only once. No object is moved
   twice, whatever parents the caller changes during the drag.
5. No drag flings an object away or ruins its transform. A handle that's seen nearly end-on can't be
   grabbed, and no pointer position yields a NaN or an infinity.
6. An object moves only in the way that its handle allows, and by the amount in the readout. That always
   holds for the origin of an object that the drag changes, apart from rule 9. It holds for the rest of
   it, and for its children, except in two cases where that would take a skew:
   - Scaled along an axis that isn't one of its own, each of its edges keeps its direction, and gets
     the length that the exact stretch would give it.
   - Rotated inside an unevenly scaled parent, it turns about the ring's axis by the readout's angle
     as that's measured in the parent's space. Under any ancestors that aren't flat, that's still in the
     readout's direction.
7. Unless the response says that it's approximate, every held object has done what the readout says, to
   a thousandth. That's as far as its numbers can hold, and by its ancestors' transforms at the grab.
8. Scaling a group never changes a member's distance from the pivot, or any of its scales, by more than
   the readout's factor.
9. Turning or scaling never shifts an attached point, beyond rounding, even when it's approximate. The
   held object that carries the point gets whatever position keeps it still. For that object alone, this
   outranks what rules 5 to 8 say of where an origin goes, though it still has to be finite.
10. With Each, turning or scaling leaves every position exactly as it was.
11. Placing the pivot never changes an object.
12. When a drag with the grid has moved the handles, their center is on the grid, to within rounding, along
    each axis that the held handle moves.
13. A tie snaps the same way, whatever the camera, the direction of the drag or the size of the group.
14. While the pivot's object is missing, every tool works as with Mean, and the pivot option survives.

## Other rules
These are the ones that neither SPEC.md nor README.md gives.

### Showing the handles
- A handle fades before it's withdrawn. A plane goes by how much of its area is seen, so one whose axes are
  skewed goes sooner. During a drag only the held handle is drawn, even if it's end-on.
- Only a slanted ring's near side is drawn or grabbed.
- There are no handles if the pivot's place in the world is too far off for its numbers to hold. With
  perspective, there are none if it's behind the camera or within 0.6° of level with it. Without
  perspective, depth doesn't hide them.
- A cancel with nothing held clears the highlight.

### Axes and pivots
- An object that's listed twice in the selection counts where it's first listed.
- Local axes follow the object's edges as its parents mirror or skew them, and ignore its own scale. They're
  squared up when more than one object is held, or at a loose point. The x axis then keeps its direction. The
  y axis is at right angles to it, in the plane of the x and y edges, on the y edge's side. The z axis is at
  right angles to both, on the z edge's side, so a mirror stays a mirror.
- With Each and local axes, an object turns and scales on the axes that it would have if held alone, and
  is judged approximate by those. The outer ring's axis, and a move's direction, are the same for all.
  The readout's axis is that of the ring that's drawn.
- An object is flat if, in the world, it has under 5e-13 of the volume of a cube on its longest edge. So a
  scale of (1, 1e-12, 1) or (1, 1e-6, 1e-6) is allowed, and (1, 1e-13, 1) isn't.
- Placing keeps a point in its space, and makes Mean, Last, Each or a point whose object is missing into a
  point in the last held object's space. It gives a point in the world instead if that space's object, or an
  ancestor of it, is flat. The pivot at the grab is always the option as it was set, even a missing point.
- A point's object isn't broken for being under a flat ancestor. With nothing selected, it isn't looked up.

### Dragging
- A drag keeps the camera, the selection and the options that it began with, apart from `snap`, though the
  held handle is drawn by the current camera. A press during a drag changes nothing.
- Gaining or losing a parent counts as changing it, for placing too.
- Deleting an object during a drag is no failure. It stays deleted, and the ancestors that it had at the
  grab still have to keep their parents.
- If a point's object is deleted or gets a new parent, the drag goes on about the same place, though the
  point may no longer be there, and placing still gives a point in its space. The new parent is a failure only
  if that object is held, or is an ancestor of one that is.
- Any ring holds still while the pointer is within a tenth of an arrow's length of the pivot, and can't be
  grabbed there. One that trails the pointer loses no whole turn meanwhile.
- The center grows an object when it's dragged right or up, and a plane scales its two axes by the same
  factor.

### Snapping
- Once the pointer has left the pixel of the grab, the grid applies everywhere, even back on that pixel.
- A center that's within rounding of its line already stays just where it is, so that distance is 0.
- A snapped drag of the center steps along all three axes, so it may leave the view's plane.
- If the nearest step or line is behind the camera, a move snaps to the nearest one that's in front, of
  those within a step along each axis. If several tie for that, it takes the one that's farthest from where
  the steps count from.
- A snapped scaling stops at the last step that's over 0 and isn't under `least_factor`.

### The readout
- The thousandth that makes a readout approximate compares each edge, as a vector in the world, with the
  exact turn or stretch of that edge. It's a share of the exact one's length.
- A move's label has as many places, from three to nine, as give its largest distance three significant
  digits. All three distances are rounded to that many, without trailing zeros.
