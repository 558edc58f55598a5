import vectors { vec2, vec3 }

import ./helpers { camera_at, corner_camera, front_camera, is_near, layout_at, pixel_of }
import ./options { Options }

test "without perspective, pixels become units, and travel across an arrow is ignored" {
  layout = layout_at(front_camera())
  expect distances(layout, :line(0), vec2(150.0, -70.0)) == vec3(1.5, 0.0, 0.0)
  expect is_near(distances(layout, :plane(2), vec2(150.0, -70.0)), vec3(1.5, 0.7, 0.0))
}

test "with perspective, the pivot lands on the point that the pointer's travel leads to" {
  (camera, pivot) = (corner_camera(), vec3(2.0, -1.0, 1.0))
  far = each(-30.0, -1.0, 0.25, 4.0)
  (grip, step) = each(
    (Grip.line(0), vec3(far, 0.0, 0.0)),
    (Grip.line(2), vec3(0.0, 0.0, far)),
    (Grip.plane(1), vec3(far, 0.0, -2.0)),
    (Grip.plane(0), vec3(0.0, 1.0, far)),
    (Grip.center, camera.right * far + camera.up),
  )

  travel = pixel_of(camera, pivot + step) - pixel_of(camera, pivot)
  expect is_near(distances(layout_at(camera, center: pivot), grip, travel), step)
}

test "dragging over the horizon stops the pivot at its reach, and never sends it back" {
  // The z arrow is 11 degrees from end-on, and its vanishing point is 104 pixels up.
  camera = camera_at(vec3(0.0, 2.0, 10.0))
  layout = layout_at(camera, Options { reach: 8.0 })
  grip = each(Grip.line(2), Grip.plane(1))
  var previous = Vec3.zero()
  for pixels in 1..2000 {
    moved = distances(layout, grip, vec2(0.0, -F64(pixels)))
    expect moved.z <= previous.z + 1e-9
    previous = moved
  }

  expect (previous - camera.eye).dot(camera.forward).is_near(8.0 * camera.eye.length(), 1e-9)
}

test "dragging toward the camera never passes it" {
  camera = camera_at(vec3(0.0, 2.0, 10.0))
  moved = distances(layout_at(camera), :line(2), vec2(0.0, each(100.0, 1e4, 1e9)))
  expect moved.z > 0.0 and camera.project(moved) is not none
}
