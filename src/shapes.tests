import ./helpers { corner_camera, front_camera, layout_at }

test "an arrow is a shaft and a head that ends at the full size" {
  drawn = draw_all(layout_at(front_camera())).filter(shape => shape.handle == :move_y)
  [shaft, head] = drawn else panic("an arrow has two shapes")
  expect shaft.points == [vec2(400.0, 290.0), vec2(400.0, 220.0)] and shaft.paint == :stroke(3.0)
  expect head.points[0] == vec2(400.0, 200.0) and head.paint == :fill
}

test "a withdrawn handle isn't drawn" {
  drawn = Set.of(draw_all(layout_at(front_camera())).map(shape => shape.handle))
  expect drawn == Set.of([Handle.move_x, :move_y, :move_xy, :move_view])
}

test "every filled polygon is convex" {
  for shape in draw_all(layout_at(each(front_camera(), corner_camera()))) {
    if shape.paint != :fill { continue }
    corner = shape.points + shape.points
    bends = List.filled_by(shape.points.size, at => {
      (corner[at + 1] - corner[at]).cross(corner[at + 2] - corner[at + 1])
    })

    expect bends.all(bend => bend > -1e-9) or bends.all(bend => bend < 1e-9)
  }
}
