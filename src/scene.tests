import ./helpers { is_near, object_at, scene_of, turn }

test "a child is scaled, rotated and moved by its ancestors" {
  transform = Transform { rotation: turn(0.0, 0.0, 90.0), scale: vec3(2.0, 3.0, 4.0) }
  objects = [
    object_at(1.0, 1.0, 1.0, 2),
    object_at(10.0, 0.0, 0.0),
    Object { transform, parent: 1 },
  ]
  expect is_near(scene_of(objects, []).world(0).at, vec3(7.0, 2.0, 4.0))
}

test "a rotation's length doesn't scale the object" {
  transform = Transform { rotation: Quat { parts: [0.0, 0.0, 3.0, 3.0] } }
  expect is_near(scene_of([Object { transform }], []).world(0).linear.x, vec3(0.0, 1.0, 0.0))
}

test "a broken tree is refused" {
  scene = scene_of([Object { parent: 1 }, Object { parent: 1 }, Object { parent: 9 }], [])
  expect scene.world(0) fails :parent_cycle(1)
  expect scene.world(2) fails :unknown_object(9)
  expect scene.world(3) fails :unknown_object(3)
}

test "a broken transform is refused" {
  transform = each(
    Transform { position: vec3(0.0, F64.nan(), 0.0) },
    Transform { scale: vec3(1.0, 1.0, F64.infinity()) },
    Transform { rotation: Quat { parts: [0.0; 4] } },
  )

  expect scene_of([Object { transform }, Object { parent: 0 }], []).world(1) fails :bad_transform(0)
}
