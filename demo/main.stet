// A program that uses the package. It plays a few gestures on a crate, a door, some chairs and a
// wall, and prints an SVG picture of how each one ends.

import handles { Camera, Event, Gizmo, Object, Options, Scene, Snap, Transform, Vec2, Vec3 }
import markup
import vectors { vec2, vec3 }

import ./drawing

const crate = 1
const box = 2
const door = 3
const wall = 4
const viewport = vec2(400.0, 340.0)
const corner = vec3(4.0, 3.5, 6.0)

// The pixel where the handles start out.
const pivot = vec2(200.0, 170.0)

fn camera_at(eye: Vec3) -> Camera {
  Camera.look_at(eye, Vec3.zero(), :perspective(40.0), viewport)
}

// The crate has a box on its lid. Both are selected, and the box is the crate's child.
fn crate_scene(eye: Vec3) -> Scene {
  var scene = Scene { camera: camera_at(eye), selected: [crate, box] }
  scene.objects[crate] = Object {}
  on_lid = Transform { position: vec3(-0.25, 0.7, 0.25), scale: vec3(0.4, 0.4, 0.4) }
  scene.objects[box] = Object { transform: on_lid, parent: crate }
  scene
}

// The door is 2 wide, and its middle is at `x`.
fn door_scene(x: F64) -> Scene {
  var scene = Scene { camera: camera_at(corner), selected: [door] }
  transform = Transform { position: vec3(x, 0.0, 0.0), scale: vec3(2.0, 1.0, 0.1) }
  scene.objects[door] = Object { transform }
  scene
}

fn chairs_scene() -> Scene {
  var scene = Scene { camera: camera_at(corner) }
  for id, x in [-2.5, 2.2, 0.0] {
    transform = Transform { position: vec3(x, 0.0, 0.0), scale: vec3(0.8, 1.0, 0.4) }
    scene.objects[id] = Object { transform }
    scene.selected.push(id)
  }

  scene
}

// Two walls stand on the floor's line at x = 1. The one that belongs between them is at x = -0.25.
fn walls_scene() -> Scene {
  start = vec3(-0.25, 0.0, 0.0)
  camera = Camera.look_at(start + vec3(0.0, 8.0, 3.0), start, :orthographic(5.0), viewport)
  var scene = Scene { camera, selected: [wall] }
  for at, position in [start, vec3(1.0, 0.0, -1.0), vec3(1.0, 0.0, 1.0)] {
    transform = Transform { position, scale: vec3(0.2, 1.0, 1.0) }
    scene.objects[wall + at] = Object { transform }
  }

  scene
}

// This is all that an editor has to do: send each event, apply the changes and any new pivot, and
// draw the shapes.
fn play(title: Str, take scene: Scene, options: Options, events: [Event]) -> Html {
  var gizmo = Gizmo.new(options), caption = ""
  for event in events {
    response = gizmo.send(scene, event)
    scene.apply(response.changes)
    if response.pivot is some(change) { gizmo.options.pivot = change.after }
    caption = if response.readout is some(readout) { "{readout}" } else { "" }
  }

  drawing.panel(title, caption, scene, gizmo.shapes(scene))
}

// Grabs the outer ring, and circles the pivot in steps of 10 degrees.
fn wind(steps: Int) -> List<Event> {
  List.filled_by(steps + 1, step => {
    angle = (F64(step) * 10.0).to_radians()
    pointer = pivot + vec2(angle.cos(), -angle.sin()) * 120.0
    if step == 0 { Event.press(pointer) } else { :move(pointer) }
  })
}

fn pull(from: Vec2, by: Vec2) -> List<Event> { [:press(pivot + from), :move(pivot + from + by)] }

fn main() {
  move = Options { snap: Snap { move: 0.25 } }
  rotate = Options { tool: :rotate, snap: Snap { rotate: 15.0 } }
  scale = Options { tool: :scale, snap: Snap { scale: 0.1 } }
  place = Options { ..move, tool: :place }
  hinged = Options { ..rotate, pivot: :point(vec3(-0.5, 0.0, 0.0), door) }
  about_each = Options { ..rotate, pivot: :each }
  by_steps = Options { snap: Snap { move: 0.5 } }
  on_grid = Options { snap: Snap { move: 0.5, grid: true } }
  (on_x_arrow, on_y_ring) = (vec2(66.0, 19.0), vec2(-50.0, 38.0))
  along_x = pull(on_x_arrow, vec2(80.0, 10.0))
  to_edge = [Event.press(pivot + on_x_arrow), :release(pivot + on_x_arrow - vec2(45.0, 13.0))]
  around_y = pull(on_y_ring, vec2(130.0, -10.0))
  to_gap = pull(vec2(80.0, 0.0), vec2(90.0, 0.0))
  start = crate_scene(corner)
  panels = [
    play("Move, with the pointer over x", start, move, [:move(pivot + on_x_arrow)]),
    play("The box rides along, once", start, move, along_x),
    play("End-on handles are withdrawn", crate_scene(vec3(0.7, 0.7, 8.0)), move, []),
    play("Rotate", start, rotate, []),
    play("A slanted ring", start, rotate, around_y),
    play("Whole turns are counted", start, rotate, wind(48)),
    play("Scale", start, scale, []),
    play("Stretched along x", start, scale, along_x),
    play("The same drag, canceled", start, scale, along_x + [Event.cancel]),
    play("Placing the pivot on a door's edge", door_scene(0.0), place, to_edge),
    play("The door swings on that hinge", door_scene(1.0), hinged, around_y),
    play("Each turns where it stands", chairs_scene(), about_each, around_y),
    play("A wall is off the grid", walls_scene(), by_steps, []),
    play("Steps from the grab miss the gap", walls_scene(), by_steps, to_gap),
    play("The same drag, with the grid on", walls_scene(), on_grid, to_gap),
  ]

  Console.print(drawing.sheet(panels, viewport).xml())
}
