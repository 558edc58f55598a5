import vectors { vec3 }

import ./helpers { camera_at, corner_camera, front_camera, layout_at }
import ./options { HandleSize, WithdrawAngle }

// A camera that has swung this far from the z axis toward the x axis.
fn swung(degrees: F64) -> Camera {
  camera_at(vec3(degrees.to_radians().sin(), 0.0, degrees.to_radians().cos()) * 10.0)
}

test "a corner view offers every handle, from back to front" {
  // Their knobs' dot products with the eye, at (6, 5, 8), are 4.62, 5, 5.46, 5.88, 6 and 8.
  expect layout_at(corner_camera()).handles()
    == [:move_xy, :move_y, :move_yz, :move_zx, :move_x, :move_z, :move_view]
}

test "a front view withdraws the arrow that's end-on and the planes that are edge-on" {
  expect layout_at(front_camera()).handles() == [:move_x, :move_y, :move_xy, :move_view]
}

test "a handle fades, and is withdrawn at the angle that was set" {
  handle = each(Handle.move_z, Handle.move_yz)
  side = each(0.0, 180.0)
  expect not layout_at(swung(side + 9.9)).offers(handle)
  expect layout_at(swung(side + 10.1)).offers(handle)
  expect layout_at(swung(side + 10.1)).opacity(handle).is_near(0.36, 0.01)
  expect layout_at(swung(side + 20.0)).opacity(handle) == 1.0
  expect not layout_at(swung(side + 20.0), Options { withdraw_degrees: 25.0 }).offers(handle)
}

test "end-on is judged from the eye, and not from the way that the camera faces" {
  expect layout_at(swung(0.0), center: vec3(5.0, 0.0, 0.0)).offers(:move_z)
  expect not layout_at(swung(30.0), center: vec3(5.0, 0.0, 0.0)).offers(:move_z)
}

test "an arrow has the same length in pixels at any distance or zoom" {
  distance = each(0.001, 1.0, 1e6)
  eye = vec3(0.0, 0.0, distance)
  camera = each(camera_at(eye), camera_at(eye, :orthographic(distance)))
  arm = layout_at(camera, Options { size: 80.0 }).arm(vec3(1.0, 0.0, 0.0))
  expect arm.x.is_near(80.0, 1e-9) and arm.y == 0.0
}

test "a ring is offered face-on, and withdrawn edge-on" {
  rotate = Options { tool: :rotate }
  expect layout_at(front_camera(), rotate).handles() == [:rotate_z, :rotate_view]
  expect not layout_at(swung(9.9), rotate).offers(:rotate_x)
  expect layout_at(swung(10.1), rotate).offers(:rotate_x)
}

expect HandleSize.of(1e-282) is none and WithdrawAngle.of(1e-9) is none
