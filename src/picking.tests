import vectors { vec2 }

import ./helpers { front_camera, layout_at }
import ./shapes { Paint }

// The pointer is given in pixels right of and above the pivot.
fn picked(right: F64, above: F64) -> Handle? {
  pick(layout_at(front_camera()), vec2(400.0 + right, 300.0 - above))
}

fn shape_of(handle: Handle, paint: Paint, points: List<Vec2>) -> Shape {
  Shape { handle, points, paint, color: 0, opacity: 1.0 }
}

test "each handle is picked on its own paint" {
  expect picked(50.0, 0.0) == :move_x and picked(90.0, 1.0) == :move_x
  expect picked(0.0, 50.0) == :move_y
  expect picked(42.0, 42.0) == :move_xy
  expect picked(0.0, 0.0) == :move_view and picked(9.9, 0.0) == :move_view
}

test "the tolerance counts from the edge of the paint" {
  expect picked(50.0, -9.4) == :move_x and picked(50.0, -9.6) is none
  expect picked(107.9, 0.0) == :move_x and picked(108.1, 0.0) is none
  expect picked(-50.0, 0.0) is none
}

test "the nearer of two handles wins" {
  expect picked(16.0, 1.0) == :move_x and picked(9.0, 8.0) == :move_view
}

test "where two handles overlap, the one in front wins" {
  line = shape_of(:move_x, :stroke(3.0), [vec2(0.0, 5.0), vec2(20.0, 5.0)])
  triangle = shape_of(:move_xy, :fill, [vec2(0.0, 0.0), vec2(20.0, 0.0), vec2(10.0, 20.0)])
  expect nearest_handle([triangle, line], vec2(10.0, 6.0), 8.0) == :move_x
  expect nearest_handle([line, triangle], vec2(10.0, 6.0), 8.0) == :move_xy
}

test "a polygon with no area doesn't reach along its line" {
  sliver = shape_of(:move_xy, :fill, [vec2(0.0, 0.0), vec2(9.0, 0.0), vec2(9.0, 0.0)])
  expect nearest_handle([sliver], vec2(each(-50.0, 50.0), 0.0), 8.0) is none
}

expect picked(each(F64.nan(), F64.infinity(), -1e300), 0.0) is none
