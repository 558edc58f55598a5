// A program that uses the package. It plays a few gestures on a crate that has a box on its lid,
// and prints an SVG picture of how each one ends. Both are selected, and the box is the crate's
// child.

import handles { Camera, Event, Gizmo, Object, Options, Scene, Snap, Transform, Vec2, Vec3 }
import markup
import vectors { vec2, vec3 }

import ./drawing

const crate = 1
const box = 2
const viewport = vec2(400.0, 340.0)
const corner = vec3(4.0, 3.5, 6.0)

// The pixel where the crate's handles start out.
const pivot = vec2(200.0, 170.0)

fn new_scene(eye: Vec3) -> Scene {
  camera = Camera.look_at(eye, Vec3.zero(), :perspective(40.0), viewport)
  var scene = Scene { camera, selected: [crate, box] }
  scene.objects[crate] = Object {}
  on_lid = Transform { position: vec3(-0.25, 0.7, 0.25), scale: vec3(0.4, 0.4, 0.4) }
  scene.objects[box] = Object { transform: on_lid, parent: crate }
  scene
}

// This is all that an editor has to do: send each event, apply the changes, and draw the shapes.
fn play(title: Str, eye: Vec3, options: Options, events: [Event]) -> Html {
  var scene = new_scene(eye), gizmo = Gizmo.new(options), caption = ""
  for event in events {
    response = gizmo.send(scene, event)
    scene.apply(response.changes)
    caption = if response.readout is some(readout) { "{readout}" } else { "" }
  }

  drawing.panel(title, caption, scene, gizmo.shapes(scene))
}

// Grabs the outer ring, and circles the pivot in steps of 10 degrees.
fn wind(steps: Int) -> List<Event> {
  List.filled_by(steps + 1, step => {
    angle = (F64(step) * 10.0).to_radians()
    pointer = pivot + vec2(angle.cos(), -angle.sin()) * 120.0
    if step == 0 { Event.press(pointer) } else { :move(pointer) }
  })
}

fn pull(from: Vec2, by: Vec2) -> List<Event> { [:press(pivot + from), :move(pivot + from + by)] }

fn main() {
  move = Options { snap: Snap { move: 0.25 } }
  rotate = Options { tool: :rotate, snap: Snap { rotate: 15.0 } }
  scale = Options { tool: :scale, snap: Snap { scale: 0.1 } }
  (on_x_arrow, on_y_ring) = (vec2(66.0, 19.0), vec2(-50.0, 38.0))
  along_x = pull(on_x_arrow, vec2(80.0, 10.0))
  panels = [
    play("Move, with the pointer over x", corner, move, [:move(pivot + on_x_arrow)]),
    play("The box rides along, once", corner, move, along_x),
    play("End-on handles are withdrawn", vec3(0.7, 0.7, 8.0), move, []),
    play("Rotate", corner, rotate, []),
    play("A slanted ring", corner, rotate, pull(on_y_ring, vec2(130.0, -10.0))),
    play("Whole turns are counted", corner, rotate, wind(48)),
    play("Scale", corner, scale, []),
    play("Stretched along x", corner, scale, along_x),
    play("The same drag, canceled", corner, scale, along_x + [Event.cancel]),
  ]

  Console.print(drawing.sheet(panels, viewport).xml())
}
