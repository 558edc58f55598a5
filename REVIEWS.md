# Reviews

## 2027-01-09, at 3100ad7
Tried through a separate program that imports the package:
- About 146,000 random drags against a new model, with every tool and pivot, both kinds of axes and lenses,
  mirrored and uneven parents, steps and the grid. Objects, placed pivots, snapped moves, `is_approximate`
  and cancels all agreed. Random numbers don't make ties, so those were tried separately.
- Every tie at a whole pixel for walls from x = 0 to 0.49, and ties from top views and in groups.
- Thin and flat parents, coordinates up to 1e12, extreme steps, edits during a drag, slanted rings, the
  horizon, the README's example and the demo. With 200,000 objects side by side or in one chain, a whole
  gesture takes under 0.2 s.

### Bug: a tie on the grid often goes toward 0, so a tile changes height during a level drag
The ticket and NOTES.md say that a tie goes away from 0. Unless a case says otherwise, the camera is the
ticket's, the step is 0.5 and the grid is on. The first case is the worst, since the tie lasts the whole
drag, and is along the axis that the user can't see.

1. **From above.** The camera is `Camera.new` at (0, 10, 0), with the rotation (-1, 0, 0, 1), which looks
   straight down, an orthographic lens 6 high and an 800 by 600 viewport. A half-unit tile stands on the
   floor, at (0, 0.25, 0). Grab the center at (400, 300).
   - Right: a smooth drag stays at y = 0.25, so the tile is at y = 0.5 wherever the pointer goes.
   - Seen: at (500, 250) it's at (1, 0.5, -0.5). At (500, 350) it's at (1, **0**, 0.5), and reads
     "x 1, y -0.25, z 0.5". So tiles that are dragged up the screen and down it end half a unit apart in
     height. Placing does the same, and so does a perspective lens. The same view by `Camera.look_at`
     gives 0.5 each time.
2. **In a group.** Six tiles are at x = 0, 0.5, … 2.5, with y = 0 and z = 0.25, and all are selected. Drag
   the center from (525, 300) to (525, 250).
   - Right: z = 0.5, since their mean is at z = 0.25. The first five, dragged from (500, 300), do go there.
   - Seen: z = **0**, and "x 0.25, y 0.5, z -0.25". Of rows of 1 to 39 tiles, 19 go to 0.
3. **On an arrow.** A wall is at (0.1, 0, 0). Drag the x arrow from (490, 300) to (455, 300).
   - Right: x = -0.5, since a smooth drag reaches -0.25. At (505, 300) it reaches 0.25, and does go to 0.5.
   - Seen: x = **0**. From the origin with a step of 0.2, 10 pixels give 0.2, and so do 30, where 0.4 is
     right. Of the ties at whole pixels, 31 of 799 go toward 0 with a step of 0.5, and 1,521 of 3,995 with 0.1.

### For the owner to decide
These are gaps that README.md or NOTES.md names. Each does as they say, but could hurt a user.
- **Should a tremble during a click snap an object?** This is NOTES.md's open question. Grab the center of
  an object at (0.13, 0.21, 0.4), move one pixel and back, and release: it's at (0, 0, 0.5).
- **Should deleting the pivot's object disable every tool?** Place the pivot on one object, delete that,
  and select another. `shapes` and each press then fail with `unknown_object`, even for the move tool,
  which wouldn't use the point. That lasts until the caller resets the pivot.
- **Should a cancel succeed silently after a change of parent?** Drag an object from the origin, put it
  under a parent at (5, 0, 0), and cancel. It gets its old position, which is now (5, 0, 0) in the world.
- **Should a release end short on a slanted ring?** Two circles 11 pixels from the pivot, on a ring that's
  11° from edge-on, finish at 694° and not 720°. Circles of 15 pixels or more were exact.

These were tried too, and the owner has already chosen to keep them:
- An attached point carries the README's skewed object 10 units on "x 1.1×", with `is_approximate` false.
- An edit to an ancestor is ignored. Grab a child at x = 0.13, scale its parent by 2, and drag 40 pixels
  with the grid on. It reads "x 0.37", which would be x = 0.5, but the child is at 1 in the world.
- From (0, 2, 10), 99 pixels on the z arrow move an object 198 units, and the last pixel is 26 of them.

## 2027-01-09, at 7880a22
The code is the same as above, so that bug and those questions still stand. Tried through a separate program:
- 180,000 drags, three to a scene, with every tool and pivot. Each was repeated in units from 1e-9 to 1e9
  times as large, with other ids and the objects in another order, and gave the same result. A hover and
  a press always picked the same handle, and undoing by `before` was exact.
- Turning and scaling under very thin ancestors, with attached points, which stayed still.
- Straight drags across slanted rings at several event rates, handles on skewed axes, cameras that look
  almost along `up`, a zoom during a drag, and extreme labels.
- A caller's own test with 40,000 objects, and a few gestures built as JavaScript, which read the same.

### Bug: under a very thin ancestor, a ring can turn the object backward
This takes an ancestor that's 1e-9 as thick as it's wide, or thinner, so few users will meet it. But NOTES.md
allows one down to 1e-12, and a tiny scale is the natural way around the refusal of a scale of 0.

The camera is at (6, -6, 3) and looks at the origin, with an orthographic lens 6 high and an 800 by 600
viewport. Object 1 has the rotation (1, 1, 0, 2) and the scale (1, 1, 1e-9), so it's a sheet that faces the
camera. Its child 2 has the rotation (1, 2, 0, 4). Object 3 is a plain child of 2, and the only one selected.
With the rotate tool, press the outer ring at (520, 300), and release at (400, 180).
- Right: a quarter turn counterclockwise, by rule 6. That's exact, since it's in the sheet's own plane. The
  point (1, 0, 0) of object 3 goes from the pixel (447, 255) to (355, 253), as it does with a scale of 1e-8.
- Seen: it reads "90°", but the object turns a quarter turn **clockwise**, and the point is at (445, 347).
  `is_approximate` is true. With 2,000 random pairs of rotations, none went wrong at 1e-8, 156 did at 1e-9,
  865 at 1e-10 and 1,021 at 1e-12.

### For the owner to decide
The lens and the viewport are as above.
- **Should a straight drag on a slanted ring end short?** NOTES.md allows it, but README.md warns only of
  tight circles and leaps. From (0, 2, 10), grab the y ring at (412, 319), go straight up a pixel at a time,
  and release at (412, 295). It ends at 77°, where the pointer has gone around 148°. If the hand trembles by
  a pixel there instead, the object turns the other 70°. This happens at 30° from edge-on too, by up to 30°.
- **Should the limit of 0.1 a pixel on a scale factor hold with local axes?** README.md gives it for the
  default options. From (0, 0, 10), select an object that's turned 45° about z in a parent scaled (10, 1, 1).
  Its xy plane, grabbed at (400, 288), changes by 0.12 a pixel, so 9 pixels down shrink it to "0.01×".
- **Should one object under a flat parent take away the whole selection's handles?** A parent scaled
  (1, 1, 0) is a common way to make flat art. Select its child along with an ordinary object, and `shapes`
  fails with `flat_parent`, even for a user who only wants to slide them in that plane.
