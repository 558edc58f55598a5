# handles

The colored arrows, planes and rings that a scene editor shows around a selected object. You supply
a camera, objects and pointer events. The package sizes the handles, picks the one under the pointer,
withdraws those seen nearly end-on, and turns a drag into movement, rotation or scaling. It returns
shapes to draw, new transforms and a readout, and does no drawing or I/O of its own.

## Using it

Add it to a program with `stet add PATH/TO/THIS/FOLDER local/handles`.

```stet
import local/handles { Camera, Event, Gizmo, Object, Options, Scene, Snap, Transform }
import vectors { vec2, vec3 }

fn main() {
  (eye, target) = (vec3(0.0, 0.0, 10.0), vec3(0.0, 0.0, 0.0))
  camera = Camera.look_at(eye, target, :perspective(60.0), viewport: vec2(800.0, 600.0))

  // A table, and a cup that's its child. The ids are yours to choose.
  var scene = Scene { camera, selected: [1, 2] }
  scene.objects[1] = Object {}
  scene.objects[2] = Object { parent: 1, transform: Transform { position: vec3(0.0, 1.0, 0.0) } }

  // Drag the x arrow to the right.
  var gizmo = Gizmo.new(Options { tool: :move, snap: Snap { move: 0.5 } })
  for event in [Event.press(vec2(480.0, 300.0)), :release(vec2(560.0, 310.0))] {
    response = gizmo.send(scene, event)
    scene.apply(response.changes)
    if response.readout is some(readout) { Console.print("{response.phase}: {readout}") }
  }

  Console.print("the cup is at x = {scene.world(2).at.x}")
  Console.print("there are {gizmo.shapes(scene).size} shapes to draw")
}
```
```
grabbed: x 0, y 0, z 0
finished: x 1.5, y 0, z 0
the cup is at x = 1.5
there are 8 shapes to draw
```

[demo/](demo/main.stet) plays fifteen gestures and draws them:

    stet build demo/main.stet -o tmp/demo && tmp/demo > tmp/demo.svg

**Space** is right-handed, angles are in degrees, and pixels count from the viewport's top left. A
`Transform` is a position, a quaternion and a scale in the parent's space, in the F64 types of
`vectors` and extra/space. A lens is `:perspective(vertical_degrees)` or `:orthographic(height)`, and
`Camera.new` takes a rotation in place of a target. The scene only has to hold the selected objects,
the pivot's object if it has one, and their ancestors.

**Events** are `:press`, `:move` and `:release`, each with a pixel, and `:cancel`. The response has:

| Field | What it holds |
|-|-|
| `phase` | `:hovering`, `:grabbed`, `:dragging`, `:finished` or `:canceled`. It's `:ignored` if the event is yours to use, as for selecting. |
| `handle` | The one that's held or under the pointer, such as `:move_x`, `:scale_xy` or `:rotate_view`. |
| `changes` | An `id`, `before` and `after` for each object to update. Those of a `:finished` drag are what an undo needs. |
| `readout` | The total since the grab: `:moved(distances)`, `:rotated(degrees, axis)` or `:scaled(factors)`. It prints as a label, rounded to three places, or up to nine for a small move. |
| `is_approximate` | Whether some edge of a held object is over a thousandth from where the readout would put it, so that you can warn of it. It's false for a `:moved` readout, or with none. |
| `pivot` | The pivot option `before` and `after`, from the `:place` tool's moves, release and cancel. It's otherwise none. |

**A ring can end short of the pointer.** It turns by at most 6° for each pixel of travel (at the default
`size`), and a release doesn't wait for it to catch up. It falls behind in leaps of over 60°, and on a slanted
ring, in tight circles or in a straight drag that passes near the pivot. Such a drag can read 77° where the
pointer has gone around 148°. **A tremble can then turn the object the rest of the way,** since any travel
lets the ring catch up, even back and forth over one pixel.

**Shapes** are lines and filled polygons in pixels, each with a color and an opacity. Draw them over
the scene in the order given.

**Options** can be changed at any time, through `gizmo.options`.

| Option | Default | Range | What it sets |
|-|-|-|-|
| `tool` | `:move` | `:move`, `:rotate`, `:scale` or `:place` | Which handles are shown |
| `axes` | `:world` | `:world` or `:local` | Whether they follow the world's axes or the object's. They're squared up for a group, or at a loose point |
| `pivot` | `:mean` | `:mean`, `:last`, `:each` or a finite `:point` | Where the handles sit, and what objects turn and scale about |
| `snap` | none | Over 0, or none | A step for each tool, as in `Snap { move: 0.5, rotate: 15.0, scale: 0.1 }`, and a `grid` switch that's off by default |
| `size` | 100 | 1 to 1,000,000 | An arrow's length in pixels, at any distance. Perspective stretches it toward the view's edges, to 141 at the side of a 60° view that's 16 by 9 |
| `tolerance` | 8 | 0 or more | How many pixels the pointer may miss a handle by |
| `withdraw_degrees` | 10 | 1 to 35 | How near to end-on or edge-on a handle is withdrawn |
| `reach` | 20 | Over 1 | A drag toward the horizon stops at this many times the depth where it began. Snapping may add half a step |
| `least_factor` | 0.01 | Over 0, up to 1 | The smallest factor that one drag can scale by |

Setting a number that's out of range or isn't finite panics, so check one that a person typed.
`Snap { move: Positive.of(step) }` turns snapping off for a step of 0, and `Point.of(vector)` is none if
that isn't finite.

**Steps count from the grab,** so with a step of 0.5, a wall at x = 0.13 goes to 0.63 or 1.13. With
`Snap { move: 0.5, grid: true }` they count from the world's origin, and it goes to 0.5 or 1. It's the
handles' center that lands on the grid, along each axis that the held handle moves. Every held object goes
the same distance, and the readout is that distance, so it needn't be a whole number of steps. The grid
applies to placing too, and like the step, it can be switched during a drag. It makes no difference with
local axes, with no move step, or to turning and scaling. A click with no travel still moves nothing.

**Anything within a billionth of a step of halfway is a tie,** in moving, placing, turning and scaling. A
tie goes away from 0 on the grid, and away from the grab where steps count from there. Staying in front of
the camera, and `least_factor`, come first. Millions of steps from 0, rounding alone can exceed that limit.

**The pivot** goes by the held objects, which are those that are selected and have no selected ancestor.

| Pivot | Where it is |
|-|-|
| `:mean` | The mean of their origins |
| `:last` | The origin of the one that was selected last, which also gives the local axes |
| `:each` | The handles sit as for `:last`, but every object turns and scales about its own origin, and with local axes, on its own axes |
| `:point(vector, none)` | A point in the world |
| `:point(vector, id)` | A point in that object's own space, scale included, as in `:point(vec3(-0.5, 0.0, 0.0), door)` for a hinge |

A point is *attached* if its object is held or is under one that is, and then no turn or scaling shifts
it. Any other is *loose*. A move would leave that behind, so the move tool uses `:mean` instead.

**While a point's object isn't in the scene,** every tool works as it does with `:mean`. The option stays,
so the point applies again once its object is back. A drag keeps the pivot that it began with. Placing gives
a point as it does from `:mean`, but `before` is the old point, and so is `after` on a cancel or while all
three distances are 0. A point's object that's there but broken, or lacks an ancestor, is a `BadScene`.

**An attached point can carry a skewed object far,** since the object goes wherever keeps the point still.
Say that it's turned 45° in a parent that's scaled (10, 0.1, 10), and its point is 2 units above it in the
world. "x 1.1×" on local axes then moves it 10 units. That stretch is exact, so `is_approximate` is false.

The `:place` tool moves the pivot by hand, with the move tool's handles, step, grid and readout, and
changes no object. A point stays in its space, and the others become a point in the last object's, or either
becomes one in the world if that space is flat. While all three distances are 0, the pivot is the one at the
grab. As with changes, it's yours to apply:

    if response.pivot is some(change) { gizmo.options.pivot = change.after }

**Failures** leave the gizmo as it was. They are `BadCamera`, `BadScene` (an unknown id, a cycle of
parents, a broken transform, an ancestor that's scaled flat or a parent that changed during the drag)
and `BadPointer` (a position that isn't finite, or a drag so extreme that a transform's or a point's
numbers couldn't hold it). A cancel never fails, and restores no parent. One held object under a flat
ancestor is enough to refuse the whole selection.

**A drag works from the objects as they were at the grab.** Its next change overwrites your edit of a
held object's transform, and takes no account of an edit to an ancestor's. If you change the parent of
either, moves and releases fail with `changed_parent(id)` until you put it back or cancel. Keep them in
the scene that you send, even if the selection changes, since one that's left out counts as deleted.

A transform can't hold a skew, so two cases are approximate: scaling along an axis that isn't one of
the object's own, and rotating inside an unevenly scaled parent. The readout then differs from what
the eye sees, and the response says so by `is_approximate`. A cube that's turned 45° about z and scaled
on world x reads "x 2×, y 1×", and grows by 1.58 on both. [NOTES.md](NOTES.md) has the rule.

## What's proved, and what's tested

These are proved for calls that return, and the first two only if you don't edit the objects during the
drag. They all leave three things to the tests: that the handles sit at the pivot that you chose, that a
press finds a handle, and that a drag succeeds and moves anything.
- **Grabbing moves nothing.** A press returns no changes, and nor does any event when nothing is held.
  No presses, moves or releases change an object while the pointer stays on one pixel, whatever
  happens to the camera, the options or the selection.
- **A cancel is exact.** After any presses, moves, and changes of camera, options or selection, it
  leaves every object as it was, if each response was passed to `Scene.apply`.
- **A child is moved once.** Moving, turning or scaling changes exactly the objects that were selected at
  the grab and had no selected ancestor, with one change for each. Whatever parents you change during the
  drag, no move or release changes both an object and one of its ancestors. That other edits let the drag
  go on, and which object a failure names, are only tested.
- **Each keeps every position.** A turn or a scaling that begins with `:each` gives every object just the
  position that it had at the grab. That an attached point stays still is only tested.
- **Placing changes no object,** and no other tool changes the pivot. A response's `pivot.before` is the
  pivot at the grab. So is its `pivot.after` on a cancel, while the readout is all zeros, and until the
  pointer first moves. Where the pivot goes otherwise is only tested.
- **The readout leads onto the grid.** Say that the grid is on, with a move step and world axes. Then each
  move's or release's readout is either all zeros, or leads from where the handles' center was at the grab
  to within 1e-8 of a line, along each axis that the held handle moves. That's for coordinates and
  distances of up to a million. That it's the nearest line, that the other axes stay, and that objects and
  a placed pivot go where the readout says, are only tested.
- **A ring's readout never wraps.** From the grab or a move to the next move or release, it changes by
  at most half a turn (give or take 0.001°), for up to a million turns. Snapping adds at most one
  step, if that's from 0.001° to 360° and is the same for both events.
- **A ring never outruns the pointer.** Before snapping, each event takes the readout toward the angle that
  the pointer has gone around, whole turns included. It goes all the way, unless that's over half a turn,
  or over 6° for each pixel that the pointer traveled (at the default `size`). It holds still near the
  pivot. Finding the pointer's angle, and whether it's near the pivot, are only tested. A release doesn't
  wait for the ring to catch up, so it can end short, as "Events" above warns.
- **A handle keeps to its tool.** Only a ring changes an object's rotation, and only a scale handle
  changes its scale. Keeping to the handle's axes is only tested.
- **A release is a last move.** It gives the changes, the pivot, the readout and the `is_approximate` that
  a move to that pixel would, and fails just when that would.
- **Only a turn or a stretch is called approximate.** Deciding which of them are is only tested.
- **A withdrawn handle can't be grabbed.** Deciding which handles to withdraw is only tested.

Checked on every call: a drag fails if it would give a transform a NaN or an infinity, turn a scale
to 0 or change its sign, or move the pivot to a depth that it works out to be behind the camera.

Only tested, with examples and with random scenes, cameras and options:
- The readout follows the pointer, and snaps to the nearest step or line that's allowed. A tie goes the
  same way with any camera, drag or group. The grid makes no difference with local axes, with no move
  step, or to turning and scaling.
- A ring that faces the camera keeps up with a circle of any size, in steps of up to 60°, or holds
  still if that's within a tenth of an arrow's length of the pivot.
- Objects move as far as the readout says. In the two approximate cases their origins do, and the
  rest of them does what rule 6 in NOTES.md says. That goes for every kind of pivot, except that an object
  which carries an attached point goes wherever keeps that still.
- A placed pivot is as far from the old one as the readout says, and is in the right space.
- While a point's object is missing, every tool works as with `:mean`, and the option stays.
- A response is approximate just when an edge is over a thousandth from the exact turn or stretch.
- Scaling a group changes no member's distance from the pivot, or any of its scales, by more than the
  readout's factor, and nor does scaling one object about a loose point. The distance of an object that
  carries the pivot is let off.
- An object under a flat ancestor is refused. Under a very thin one, a move is right to a thousandth
  by `Scene.world`, and to 1% by sums that round differently. A ring turns it in the readout's direction,
  mirrored or not.
- Handles are withdrawn at the set angle, are drawn at the set size, and can be grabbed where they're
  drawn.
- Near end-on, each pixel of a long drag is a small change. With the default options, in the middle
  of a 60° or an orthographic view, that's at most 6° on a ring, under 0.1 on a scale factor, and
  under 0.06 of an arrow's length on a move. With perspective, that last limit grows with the square
  of the pivot's depth as it recedes, so a pixel near the horizon is a long way. `reach` stops it there.
  Other options may exceed these limits, as local axes in an uneven parent do on a scale factor.
- No scene, camera or event causes a panic, even with huge, tiny or broken numbers.
- All the rest of the geometry.
