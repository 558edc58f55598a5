// Checks that every kind of snapping settles a tie in the same way.

import handles { Camera, Object, Options, Quat, Snap, Tool }
import vectors { vec2, vec3 }

import ../src/helpers { object_at, scene_of, to_five_places }
import ./editor { Editor, label_of }
import ./model { pivot_of }

const on_grid = Options { snap: Snap { move: 0.5, grid: true } }

fn holding(objects: [Object], options: Options, x: F64) -> Editor {
  var editor = Editor.new(scene_of(objects, List.filled_by(objects.size, id => id)), options)
  expect editor.send(:press(vec2(x, 300.0))).phase == :grabbed
  editor
}

test "a tile that's seen from above ends at the same height, wherever it's dragged" {
  down = Quat { parts: [-1.0, 0.0, 0.0, 1.0] }
  camera = Camera.new(vec3(0.0, 10.0, 0.0), down, :orthographic(6.0), vec2(800.0, 600.0))
  scene = scene_of([object_at(0.0, 0.25, 0.0)], [0], camera)
  var editor = Editor.new(scene, Options { ..on_grid, tool: each(Tool.move, Tool.place) })
  expect editor.send(:press(vec2(400.0, 300.0))).handle?.grip == :center
  for (y, z) in [(250.0, -0.5), (350.0, 0.5)] {
    response = editor.send(:move(vec2(500.0, y)))
    expect to_five_places(pivot_of(editor.scene, editor.gizmo.options)) == vec3(1.0, 0.5, z)
    expect label_of(response) == "x 1, y 0.25, z {z}"
  }
}

test "a row of tiles ends at the same depth, however many there are" {
  count = each(1..=39)
  middle = 400.0 + 25.0 * F64(count - 1)
  tiles = List.filled_by(count, at => object_at(0.5 * F64(at), 0.0, 0.25))
  var editor = holding(tiles, on_grid, middle)
  response = editor.send(:release(vec2(middle, 250.0)))
  expect label_of(response) == "x {if count % 2 == 0 { 0.25 } else { 0.0 }}, y 0.5, z 0.25"
  for id in 0..count { expect to_five_places(editor.origin(id)).z == 0.5 }
}

test "on an arrow a tie goes away from the grid's 0, and a thousandth of a pixel short is no tie" {
  (to, x) = each((455.0, -0.5), (455.001, 0.0), (505.0, 0.5))
  var editor = holding([object_at(0.1, 0.0, 0.0)], on_grid, 490.0)
  _ = editor.send(:move(vec2(to, 300.0)))
  expect to_five_places(editor.origin(0)) == vec3(x, 0.0, 0.0)
}

test "with the grid off, a tie goes away from the grab" {
  (to, x) = each((510.0, 0.4), (450.0, -0.4))
  var editor = holding([Object {}], Options { snap: Snap { move: 0.2 } }, 480.0)
  _ = editor.send(:move(vec2(to, 300.0)))
  expect to_five_places(editor.origin(0)) == vec3(x, 0.0, 0.0)
}

test "a tie in scaling goes away from the size at the grab" {
  (to, label) = each((495.0, "x 1.2×, y 1×, z 1×"), (465.0, "x 0.8×, y 1×, z 1×"))
  var editor = holding([Object {}], Options { tool: :scale, snap: Snap { scale: 0.1 } }, 480.0)
  expect label_of(editor.send(:move(vec2(to, 300.0)))) == label
}
