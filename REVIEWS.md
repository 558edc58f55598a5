# Reviews

## 2027-01-09, at 3100ad7
Tried through a separate program that imports the package:
- About 146,000 random drags against a new model, with every tool and pivot, both kinds of axes and lenses,
  mirrored and uneven parents, steps and the grid. Objects, placed pivots, snapped moves, `is_approximate`
  and cancels all agreed. Random numbers don't make ties, so those were tried separately.
- Every tie at a whole pixel for walls from x = 0 to 0.49, and ties from top views and in groups.
- Thin and flat parents, coordinates up to 1e12, extreme steps, edits during a drag, slanted rings, the
  horizon, the README's example and the demo. With 200,000 objects side by side or in one chain, a whole
  gesture takes under 0.2 s.

### Bug: a tie on the grid often goes toward 0, so a tile changes height during a level drag
The ticket and NOTES.md say that a tie goes away from 0. Unless a case says otherwise, the camera is the
ticket's, the step is 0.5 and the grid is on. The first case is the worst, since the tie lasts the whole
drag, and is along the axis that the user can't see.

1. **From above.** The camera is `Camera.new` at (0, 10, 0), with the rotation (-1, 0, 0, 1), which looks
   straight down, an orthographic lens 6 high and an 800 by 600 viewport. A half-unit tile stands on the
   floor, at (0, 0.25, 0). Grab the center at (400, 300).
   - Right: a smooth drag stays at y = 0.25, so the tile is at y = 0.5 wherever the pointer goes.
   - Seen: at (500, 250) it's at (1, 0.5, -0.5). At (500, 350) it's at (1, **0**, 0.5), and reads
     "x 1, y -0.25, z 0.5". So tiles that are dragged up the screen and down it end half a unit apart in
     height. Placing does the same, and so does a perspective lens. The same view by `Camera.look_at`
     gives 0.5 each time.
2. **In a group.** Six tiles are at x = 0, 0.5, … 2.5, with y = 0 and z = 0.25, and all are selected. Drag
   the center from (525, 300) to (525, 250).
   - Right: z = 0.5, since their mean is at z = 0.25. The first five, dragged from (500, 300), do go there.
   - Seen: z = **0**, and "x 0.25, y 0.5, z -0.25". Of rows of 1 to 39 tiles, 19 go to 0.
3. **On an arrow.** A wall is at (0.1, 0, 0). Drag the x arrow from (490, 300) to (455, 300).
   - Right: x = -0.5, since a smooth drag reaches -0.25. At (505, 300) it reaches 0.25, and does go to 0.5.
   - Seen: x = **0**. From the origin with a step of 0.2, 10 pixels give 0.2, and so do 30, where 0.4 is
     right. Of the ties at whole pixels, 31 of 799 go toward 0 with a step of 0.5, and 1,521 of 3,995 with 0.1.

### For the owner to decide
These are gaps that README.md or NOTES.md names. Each does as they say, but could hurt a user.
- **Should a tremble during a click snap an object?** This is NOTES.md's open question. Grab the center of
  an object at (0.13, 0.21, 0.4), move one pixel and back, and release: it's at (0, 0, 0.5).
- **Should deleting the pivot's object disable every tool?** Place the pivot on one object, delete that,
  and select another. `shapes` and each press then fail with `unknown_object`, even for the move tool,
  which wouldn't use the point. That lasts until the caller resets the pivot.
- **Should a cancel succeed silently after a change of parent?** Drag an object from the origin, put it
  under a parent at (5, 0, 0), and cancel. It gets its old position, which is now (5, 0, 0) in the world.
- **Should a release end short on a slanted ring?** Two circles 11 pixels from the pivot, on a ring that's
  11° from edge-on, finish at 694° and not 720°. Circles of 15 pixels or more were exact.

These were tried too, and the owner has already chosen to keep them:
- An attached point carries the README's skewed object 10 units on "x 1.1×", with `is_approximate` false.
- An edit to an ancestor is ignored. Grab a child at x = 0.13, scale its parent by 2, and drag 40 pixels
  with the grid on. It reads "x 0.37", which would be x = 0.5, but the child is at 1 in the world.
- From (0, 2, 10), 99 pixels on the z arrow move an object 198 units, and the last pixel is 26 of them.
