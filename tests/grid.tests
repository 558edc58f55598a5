// Checks snapping to the world's grid.

import handles { Event, Handle, Object, Options, Pivot, Scene, Snap, Transform, Vec3 }
import vectors { vec2, vec3 }

import ../src/helpers { camera_at, object_at, scene_of, to_five_places }
import ./editor { Editor, holding, label_of }

const on_grid = Options { snap: Snap { move: 0.5, grid: true } }
const on_arrow = vec2(493.0, 300.0)

fn wall() -> Scene { scene_of([object_at(0.13, 0.0, 0.0)], [0]) }

fn Editor.is_at(self, id: Int, x: F64, y: F64 = 0.0, z: F64 = 0.0) -> Bool {
  to_five_places(@origin(id)) == vec3(x, y, z)
}

expect not Snap {}.grid

test "a wall that's off the grid lands on it, and the readout is the distance moved" {
  var editor = holding(:move_x, on_arrow, wall(), on_grid)
  expect label_of(editor.send(:move(vec2(533.0, 300.0)))) == "x 0.37, y 0, z 0"
  expect editor.is_at(0, 0.5)
  expect label_of(editor.send(:release(vec2(400.0, 300.0)))) == "x -1.13, y 0, z 0"
  expect editor.is_at(0, -1.0)
}

test "an arrow snaps one axis, a plane two, and the center all three" {
  (handle, from, expected, label) = each(
    (Handle.move_x, vec2(493.0, 279.0), vec3(1.0, 0.21, 0.4), "x 0.87, y 0, z 0"),
    (Handle.move_xy, vec2(455.0, 237.0), vec3(1.0, 0.5, 0.4), "x 0.87, y 0.29, z 0"),
    (Handle.move_view, vec2(413.0, 279.0), vec3(1.0, 0.5, 0.5), "x 0.87, y 0.29, z 0.1"),
  )

  var editor = holding(handle, from, scene_of([object_at(0.13, 0.21, 0.4)], [0]), on_grid)
  expect label_of(editor.send(:release(from + vec2(90.0, -40.0)))) == label
  expect to_five_places(editor.origin(0)) == expected
}

test "a group's pivot lands on the grid, and the group keeps its spacing" {
  (pivot, from, to, label, first, second) = each(
    (Pivot.mean, 550.0, 620.0, "x 0.8, y 0, z 0", 0.9, 2.1),
    (Pivot.last, 610.0, 690.0, "x 0.7, y 0, z 0", 0.8, 2.0),
    (Pivot.each, 610.0, 690.0, "x 0.7, y 0, z 0", 0.8, 2.0),
    // The move tool uses Mean in place of a loose point.
    (Pivot.point(vec3(0.2, 0.0, 0.0), none), 550.0, 620.0, "x 0.8, y 0, z 0", 0.9, 2.1),
  )

  scene = scene_of([object_at(0.1, 0.0, 0.0), object_at(1.3, 0.0, 0.0)], [0, 1])
  var editor = holding(:move_x, vec2(from, 300.0), scene, Options { ..on_grid, pivot })
  expect label_of(editor.send(:release(vec2(to, 300.0)))) == label
  expect editor.is_at(0, first) and editor.is_at(1, second)
}

test "a child lands on the world's grid, and not on its parent's" {
  transform = Transform { position: vec3(0.3, 0.0, 0.0), scale: vec3(2.0, 2.0, 2.0) }
  scene = scene_of([Object { transform }, object_at(0.2, 0.0, 0.0, 0)], [1])
  var editor = holding(:move_x, vec2(550.0, 300.0), scene, on_grid)
  _ = editor.send(:release(vec2(620.0, 300.0)))
  expect editor.is_at(1, 1.5)
  expect to_five_places(editor.transform(1).position) == vec3(0.6, 0.0, 0.0)
}

test "an attached point lands on the grid, and its object needn't" {
  point = vec3(-0.3, 0.0, 0.0)
  options = Options { ..on_grid, pivot: :point(point, 0) }
  var editor = holding(:move_x, vec2(463.0, 300.0), wall(), options)
  expect label_of(editor.send(:release(vec2(573.0, 300.0)))) == "x 1.17, y 0, z 0"
  expect to_five_places(editor.scene.world(0).transform_point(point)) == vec3(1.0, 0.0, 0.0)
  expect editor.is_at(0, 1.3)
}

test "placing puts the pivot on the grid, and changes no object" {
  var editor = holding(:place_x, on_arrow, wall(), on_grid)
  response = editor.send(:release(vec2(533.0, 300.0)))
  expect response.changes.is_empty()
  expect response.pivot?.after is some(:point(point, some(0)))
    and to_five_places(point) == vec3(0.37, 0.0, 0.0)
}

test "the grid and the step can be switched during a drag" {
  var editor = holding(:move_x, on_arrow, wall(), Options { snap: Snap { move: 0.5 } })
  _ = editor.send(:move(vec2(533.0, 300.0)))
  expect editor.is_at(0, 0.63)
  editor.gizmo.options.snap.grid = true
  _ = editor.send(:move(vec2(534.0, 300.0)))
  expect editor.is_at(0, 0.5)
  editor.gizmo.options.snap.move = none
  _ = editor.send(:move(vec2(533.0, 300.0)))
  expect editor.is_at(0, 0.53)
}

test "local axes ignore the grid, and it's the axes at the grab that count" {
  (axes, expected) = each((handles.Axes.local, 0.63), (handles.Axes.world, 0.5))
  var editor = holding(:move_x, on_arrow, wall(), Options { ..on_grid, axes })
  editor.gizmo.options.axes = each(:local, :world)
  _ = editor.send(:move(vec2(533.0, 300.0)))
  expect editor.is_at(0, expected)
}

test "a click doesn't pull an object or a pivot onto the grid" {
  var editor = holding(each(:move_x, :place_x), on_arrow, wall(), on_grid)
  at_grab = editor.bits()
  for event in [Event.move(on_arrow), :press(vec2(533.0, 300.0)), :release(on_arrow)] {
    expect editor.send(event).readout == :moved(Vec3.zero()) and editor.bits() == at_grab
  }

  expect editor.is_at(0, 0.13)
}

test "any travel snaps, even across an arrow, and a cancel goes back off the grid" {
  var editor = holding(:move_x, on_arrow, wall(), on_grid)
  _ = editor.send(:move(on_arrow + each(vec2(1.0, 0.0), vec2(0.0, 1.0))))
  expect editor.origin(0) == Vec3.zero()
  _ = editor.send(:cancel)
  expect editor.origin(0) == vec3(0.13, 0.0, 0.0)
}

test "a drag that comes back to the pixel of the grab ends on the grid" {
  var editor = holding(:move_x, on_arrow, wall(), Options {
    snap: Snap { move: 0.5, grid: each(true, false) },
  })

  _ = editor.send(:move(vec2(533.0, 300.0)))
  _ = editor.send(:move(on_arrow))
  editor.gizmo.options.snap.grid = true
  expect label_of(editor.send(:release(on_arrow))) == "x -0.13, y 0, z 0"
  expect editor.origin(0) == Vec3.zero()
}

test "what's on a line but for rounding is left alone, so placing keeps Each" {
  options = Options { pivot: :each, snap: Snap { move: 0.1, grid: true } }
  x = each(0.3, -0.7, 1e-17, 100_000.7)
  (scene, from) = (scene_of([object_at(x, 0.0, 0.0)], [0]), vec2(480.0 + 100.0 * x, 300.0))
  var editor = holding(each(:move_x, :place_x), from, scene, options)
  at_rest = editor.bits()
  expect editor.send(:release(from + vec2(2.0, 0.0))).readout == :moved(Vec3.zero())
  expect editor.bits() == at_rest
}

test "a line that's behind the camera, or level with it, isn't taken" {
  (step, expected) = each((1.0, 0.0), (0.35, 0.35), (0.6, 0.6))
  eye = vec3(0.0, 0.0, 0.7)
  scene = scene_of([object_at(0.0, -0.21, 0.13)], [0], camera_at(eye))
  var editor = Editor.new(scene, Options { snap: Snap { move: step, grid: true } })
  _ = editor.drag(:move_z, 0.0, -5000.0)
  expect editor.is_at(0, 0.0, -0.21, expected)
}
