# handles

This package gives a scene editor the colored arrows, planes and rings that appear around a selected
object. You supply a camera, objects and pointer events. It sizes the handles, picks the one under the
pointer, withdraws those seen nearly end-on, and turns a drag into movement, rotation or scaling. It returns
shapes to draw, new transforms and a readout, and does no drawing or I/O of its own.

## Getting started

Add it to a program with `stet add PATH/TO/THIS/FOLDER local/handles`. Then send each pointer event to a
`Gizmo`, apply its changes, and draw its shapes over your scene.

```stet
import local/handles { Camera, Event, Gizmo, Object, Options, Scene, Snap, Transform }
import vectors { vec2, vec3 }

fn main() {
  (eye, target) = (vec3(0.0, 0.0, 10.0), vec3(0.0, 0.0, 0.0))
  camera = Camera.look_at(eye, target, :perspective(60.0), viewport: vec2(800.0, 600.0))

  // A table, and a cup that's its child. The ids are yours to choose.
  var scene = Scene { camera, selected: [1, 2] }
  scene.objects[1] = Object {}
  scene.objects[2] = Object { parent: 1, transform: Transform { position: vec3(0.0, 1.0, 0.0) } }

  // Drag the x arrow to the right.
  var gizmo = Gizmo.new(Options { tool: :move, snap: Snap { move: 0.5 } })
  for event in [Event.press(vec2(480.0, 300.0)), :release(vec2(560.0, 310.0))] {
    response = gizmo.send(scene, event)
    scene.apply(response.changes)
    if response.readout is some(readout) { Console.print("{response.phase}: {readout}") }
  }

  Console.print("the cup is at x = {scene.world(2).at.x}")
  Console.print("there are {gizmo.shapes(scene).size} shapes to draw")
}
```
```
grabbed: x 0, y 0, z 0
finished: x 1.5, y 0, z 0
the cup is at x = 1.5
there are 8 shapes to draw
```

[The demo](demo/main.stet) plays fifteen gestures and draws them:

    stet build demo/main.stet -o tmp/demo && tmp/demo > tmp/demo.svg

## Everyday use

### The scene
Space is right-handed, angles are in degrees, and pixels count from the viewport's top left. A `Transform` is
a position, a quaternion and a scale in the parent's space, in the F64 types of `vectors` and extra/space. A
lens is `:perspective(vertical_degrees)` or `:orthographic(height)`, and `Camera.new` takes a rotation in
place of a target.

A drag changes the *held* objects, which are those that are selected and have no selected ancestor. The scene
only needs the selected objects, the pivot's object if it has one, and their ancestors.

### Events and shapes
The events are `:press`, `:move` and `:release`, each with a pixel, and `:cancel`. Each gets a response with these fields.

| Field | What it holds |
|-|-|
| `phase` | `:hovering`, `:grabbed`, `:dragging`, `:finished` or `:canceled`. It's `:ignored` if the event is yours to use, as for selecting. |
| `handle` | The one that's held or under the pointer, such as `:move_x`, `:scale_xy` or `:rotate_view`. |
| `changes` | An `id`, `before` and `after` for each object to update. Those of a `:finished` drag are what an undo needs. |
| `readout` | The total since the grab: `:moved(distances)`, `:rotated(degrees, axis)` or `:scaled(factors)`. It prints as a label, rounded to three places, or up to nine for a small move. |
| `is_approximate` | Whether a turn or a scaling has left some edge of a held object over a thousandth from where the readout would put it. |
| `pivot` | The pivot option `before` and `after`, from the `:place` tool's moves, release and cancel. It's otherwise none. |

Shapes are lines and filled polygons in pixels, each with a color and an opacity. Draw them in the order given.

### Options
You can change these at any time, through `gizmo.options`.

| Option | Default | Range | What it sets |
|-|-|-|-|
| `tool` | `:move` | `:move`, `:rotate`, `:scale` or `:place` | Which handles are shown |
| `axes` | `:world` | `:world` or `:local` | Whether they follow the world's axes or the last held object's |
| `pivot` | `:mean` | `:mean`, `:last`, `:each` or a finite `:point` | Where the handles sit, and what objects turn and scale about |
| `snap` | none | Over 0, or none | A step for each tool, as in `Snap { move: 0.5, rotate: 15.0, scale: 0.1 }`, and a `grid` switch that's off by default |
| `size` | 100 | 1 to 1,000,000 | An arrow's length in pixels, at any distance |
| `tolerance` | 8 | 0 or more | How many pixels the pointer may miss a handle by |
| `withdraw_degrees` | 10 | 1 to 35 | How near to end-on an arrow is withdrawn, or to edge-on a plane or a ring |
| `reach` | 20 | Over 1 | A drag toward the horizon stops at this many times the pivot's depth at the grab. Snapping may add half a step |
| `least_factor` | 0.01 | Over 0, up to 1 | The smallest factor that one drag can scale by |

**Setting a number that's out of range or isn't finite panics,** so check one that a person typed.
`Snap { move: Positive.of(step) }` turns snapping off for a step of 0, and `Point.of(vector)` is none if that
isn't finite.

### Snapping
Steps count from the grab, so with a step of 0.5, a wall at x = 0.13 goes to 0.63 or 1.13. With
`Snap { move: 0.5, grid: true }` they count from the world's origin, and it goes to 0.5 or 1. You can switch
the steps and the grid during a drag. A click with no travel moves nothing.

It's the handles' center that lands on the nearest line, along each axis that the held handle moves. Every
held object goes the same distance. That's the readout, so it needn't be a whole number of steps. The grid
makes no difference with local axes, with no move step, or to turning and scaling.

### The pivot
| Pivot | Where it is |
|-|-|
| `:mean` | The mean of the held objects' origins |
| `:last` | The origin of the held object that was selected last |
| `:each` | The handles sit as for `:last`, but every object turns and scales about its own origin, and with local axes, on its own axes |
| `:point(vector, none)` | A point in the world |
| `:point(vector, id)` | A point in that object's own space, scale included, as in `:point(vec3(-0.5, 0.0, 0.0), door)` for a hinge |

A point is *attached* if its object is held or is under one that is, and then no turn or scaling shifts it.
Any other point is *loose*. A move would leave that behind, so the move tool uses `:mean` instead.

The `:place` tool moves the pivot by hand, with the move tool's handles, step, grid and readout, and changes
no object. The new pivot is yours to apply:

    if response.pivot is some(change) { gizmo.options.pivot = change.after }

### Failures
A failure leaves the gizmo as it was, and a cancel never fails.
- `BadCamera` means a camera that can't see.
- `BadScene` means an unknown id, a cycle of parents, a broken transform, an ancestor that's scaled flat, or a
  parent that changed during the drag. One held object under a flat ancestor is enough to refuse the whole
  selection.
- `BadPointer` means a position that isn't finite, or a drag too extreme for a transform's or a point's numbers.

## Warnings and limits

**A drag works from the objects as they were at the grab.** Its next change overwrites your edit of a held
object's transform, and takes no account of an edit to an ancestor's. If you change the parent of either,
moves and releases fail with `changed_parent(id)` until you put it back or cancel. A cancel restores no
parent. Keep those objects in the scene that you send, even if the selection changes, since one that's left
out counts as deleted.

**Two cases are approximate,** because a transform can't hold a skew. They are scaling along an axis that
isn't one of the object's own, and rotating inside an unevenly scaled parent. The readout then differs from
what the eye sees, and `is_approximate` lets you warn of it. A cube that's turned 45° about z and scaled on
world x reads "x 2×, y 1×", and grows by 1.58 on both. Rule 6 in [NOTES.md](NOTES.md) says just what happens.

**A ring can end short of the pointer.** It turns by at most 6° for each pixel of travel (at the default
`size`), and a release doesn't wait for it to catch up. It falls behind in leaps of over 60°. A slanted ring
also does in tight circles, or in a straight drag that passes near the pivot, which can read 77° where the
pointer has gone around 148°. **A tremble can then turn the object the rest of the way,** since any travel
lets the ring catch up, even back and forth over one pixel.

**An attached point can carry a skewed object far,** since the object goes wherever keeps the point still.
Say that it's turned 45° in a parent that's scaled (10, 0.1, 10), and its point is 2 units above it in the
world. "x 1.1×" on local axes then moves it 10 units. That stretch is exact, so `is_approximate` is false.

**While a point's object isn't in the scene, every tool works as with `:mean`.** The option stays, so the
point applies again once its object is back, though a drag keeps the pivot that it began with. A point's
object that's there but broken, or lacks an ancestor, is a `BadScene` for every tool.

**Anything within a billionth of a step of halfway is a tie,** with every tool. A tie goes away from 0 on the
grid, and otherwise away from the grab. Staying in front of the camera, and `least_factor`, come first.
Millions of steps from 0, rounding alone can exceed that billionth.

**Perspective stretches things.** A 100-pixel arrow is 141 long at the side of a 60° view that's 16 by 9. Near
the horizon, a pixel moves an object a long way, until `reach` stops it.

## What's proved

These hold for every call that returns. The first two assume that you don't edit the objects during the drag.
- **Grabbing moves nothing.** A press returns no changes, and nor does any event when nothing is held. No event
  changes an object while the pointer stays on one pixel, whatever happens to the camera, the options or the
  selection.
- **A cancel is exact.** After any presses, moves, and changes of camera, options or selection, it leaves every
  object as it was, if each response was passed to `Scene.apply`.
- **A child is moved once.** Moving, turning or scaling gives one change for each object that was held at the
  grab, and no other. Whatever parents you change during the drag, no move or release changes both an object
  and one of its ancestors.
- **A handle keeps to its tool.** Only a ring changes an object's rotation, and only a scale handle changes its
  scale.
- **A release is a last move.** It gives the changes, the pivot, the readout and the `is_approximate` that a
  move to that pixel would, and fails just when that would.
- **A ring's readout never wraps.** From the grab or a move to the next move or release, it changes by at most
  half a turn (give or take 0.001°), for up to a million turns. Snapping adds at most one step, if that's from
  0.001° to 360° and is the same for both events.
- **A ring never outruns the pointer.** Before snapping, each move or release takes the readout toward the angle
  that's been found for the pointer, whole turns included. It goes all the way, unless that's over half a turn,
  or over 6° for each pixel of travel (at the default `size`). It holds still while the pointer is judged to be
  near the pivot.
- **The readout leads onto the grid.** With the grid, a move step and world axes, each move's or release's
  readout is all zeros, or leads from the handles' center at the grab to within 1e-8 of a line, along each axis
  that the held handle moves. That's for coordinates and distances of up to a million.
- **Each keeps every position.** A turn or a scaling that begins with `:each` gives every object just the
  position that it had at the grab.
- **Placing changes no object,** and no other tool changes the pivot. `pivot.before` is the pivot at the grab.
  So is `pivot.after` on a cancel, while the readout is all zeros, and until the pointer first moves.
- **Only a turn or a scaling is called approximate.**
- **A handle that's judged to be withdrawn can't be grabbed.**

One more rule is checked on every call. A drag fails if it would give a transform a NaN or an infinity, turn a
scale to 0 or change its sign, or move the pivot to a depth that it works out to be behind the camera.

## What's only tested

Everything else is only tested, with examples and with random scenes, cameras and options. No proof says that
the handles sit at the pivot that you chose, that a press finds one, or that a drag succeeds and moves anything.
- Handles are drawn, picked and withdrawn as the options say.
- The readout follows the pointer along the handle's axes, and snaps as described above, ties included.
- A ring that faces the camera keeps up with a circle of any size, in steps of up to 60°, or holds still if
  that's within a tenth of an arrow's length of the pivot.
- Objects and a placed pivot go where the readout says, an attached point stays still, and a missing point
  works as `:mean`. The approximate cases follow rule 6, and `is_approximate` is true just when it should be.
- Scaling a group, or one object about a loose point, changes no scale or distance from the pivot by more than
  the readout's factor. The distance of an object that carries the pivot is let off.
- A failure names the right object, and edits other than a change of parent let a drag go on.
- An object under a flat ancestor is refused. Under a very thin one, a move is right to a thousandth by
  `Scene.world`, and to 1% by sums that round differently. A ring turns it in the readout's direction, mirrored
  or not.
- Near end-on, each pixel of a long drag is a small change. With the default options, in the middle of a 60° or
  an orthographic view, that's at most 6° on a ring, under 0.1 on a scale factor, and under 0.06 of an arrow's
  length on a move. With perspective, that last limit grows with the square of the pivot's depth. Other options
  may exceed these limits, as local axes in an uneven parent do on a scale factor.
- No scene, camera or event causes a panic, even with huge, tiny or broken numbers.
