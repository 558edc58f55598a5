import vectors { vec2, vec3 }
import extra/space

const viewport = vec2(800.0, 600.0)
const origin = vec3(0.0, 0.0, 0.0)
const front = vec3(0.0, 0.0, 10.0)

test "pixels agree with the usual view and projection matrices" {
  (eye, target) = (vec3(4.0, 3.0, 7.0), vec3(0.5, 0.0, -1.0))
  point = each(origin, vec3(2.0, -1.0, 3.0), vec3(-9.0, 4.0, -20.0))
  (size, up) = (each(viewport, vec2(300.0, 900.0)), each(vec3(0.0, 1.0, 0.0), vec3(0.0, 0.0, 2.0)))
  aspect = size.x / size.y
  (lens, projection) = each(
    (Lens.perspective(50.0), space.Mat4.perspective(50.0.to_radians(), aspect, 0.1, 100.0)),
    (
      Lens.orthographic(6.0),
      space.Mat4.orthographic(-3.0 * aspect, 3.0 * aspect, -3.0, 3.0, 0.1, 100.0),
    ),
  )

  view = space.Mat4.look_at(eye, target, up) else panic("the view is valid")
  clip = projection.times(view).project(point) else panic("the point is in front")
  pixel = Camera.look_at(eye, target, lens, size, up).project(point) else panic("it is in front")
  expect (pixel - vec2(1.0 + clip.x, 1.0 - clip.y) * size / 2.0).length() < 1e-9
}

test "a camera can be given by its rotation, of any length" {
  part = each(0.5.sqrt(), 3.0)
  quarter = Quat { parts: [0.0, part, 0.0, part] }
  camera = Camera.new(vec3(10.0, 0.0, 0.0), quarter, :orthographic(6.0), viewport)
  pixel = camera.project(vec3(0.0, 1.0, -2.0)) else panic("it is in front")
  expect (pixel - vec2(600.0, 200.0)).length() < 1e-9
}

test "only perspective hides what isn't in front" {
  point = each(vec3(1.0, 0.0, 10.0), vec3(1.0, 0.0, 11.0))
  expect Camera.look_at(front, origin, :perspective(60.0), viewport).project(point) is none
  flat = Camera.look_at(front, origin, :orthographic(6.0), viewport)
  expect flat.project(point) == vec2(500.0, 300.0)
}

test "a close-up predicts where a small step lands" {
  lens = each(Lens.perspective(70.0), Lens.orthographic(6.0))
  camera = Camera.look_at(vec3(4.0, 3.0, 7.0), origin, lens, viewport)
  (point, step) = (vec3(3.0, -1.0, 1.0), vec3(1e-6, -2e-6, 3e-6))
  view = camera.close_up(point) else panic("it is in front")
  pixel = camera.project(point + step) else panic("it is in front")
  expect (view.center + view.on_screen(step) * view.pixels_per_unit - pixel).length() < 1e-9
}

test "a camera that can't see is refused" {
  lens = Lens.perspective(60.0)
  expect Camera.look_at(vec3(F64.nan(), 0.0, 0.0), origin, lens, viewport) fails :position
  expect Camera.new(vec3(F64.nan(), 0.0, 0.0), Quat.identity(), lens, viewport) fails :position
  expect Camera.look_at(origin, origin, lens, viewport) fails :direction
  expect Camera.look_at(vec3(0.0, 5.0, 0.0), origin, lens, viewport) fails :direction
  expect Camera.new(front, Quat { parts: [0.0; 4] }, lens, viewport) fails :direction
  expect Camera.look_at(front, origin, lens, vec2(800.0, 0.0)) fails :viewport

  size = each(0.0, -1.0, F64.nan(), F64.infinity())
  expect Camera.look_at(front, origin, :perspective(size), viewport) fails :lens
  expect Camera.look_at(front, origin, :orthographic(size), viewport) fails :lens
  expect Camera.look_at(front, origin, :perspective(180.0), viewport) fails :lens
}
