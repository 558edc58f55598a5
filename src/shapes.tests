import ./geometry { unit }
import ./helpers { corner_camera, front_camera, layout_at }
import ./options { Options }

test "an arrow is a shaft and a head that ends at the full size" {
  drawn = draw_all(layout_at(front_camera())).filter(shape => shape.handle == :move_y)
  [shaft, head] = drawn else panic("an arrow has two shapes")
  expect shaft.points == [vec2(400.0, 290.0), vec2(400.0, 220.0)] and shaft.paint == :stroke(3.0)
  expect head.points[0] == vec2(400.0, 200.0) and head.paint == :fill
}

test "a withdrawn handle isn't drawn" {
  drawn = Set.of(draw_all(layout_at(front_camera())).map(shape => shape.handle))
  expect drawn == Set.of([Handle.move_x, :move_y, :move_xy, :move_view])
}

test "every filled polygon is convex" {
  for shape in draw_all(layout_at(each(front_camera(), corner_camera()))) {
    if shape.paint != :fill { continue }
    corner = shape.points + shape.points
    bends = List.filled_by(shape.points.size, at => {
      (corner[at + 1] - corner[at]).cross(corner[at + 2] - corner[at + 1])
    })

    expect bends.all(bend => bend > -1e-9) or bends.all(bend => bend < 1e-9)
  }
}

test "a ring is whole when it's face-on, and shows its near side when it's slanted" {
  rotate = Options { tool: :rotate }
  whole = draw_all(layout_at(front_camera(), rotate))[0].points
  expect (whole[0] - whole[whole.size - 1]).length() < 1e-9

  // From above, the near side of the level ring is below its center on the screen.
  level = near_side(layout_at(corner_camera(), rotate), unit(1))
  expect level.any(point => point.y > 344.0) and level.all(point => point.y > 289.0)
}
