// What the caller supplies: a camera, a tree of objects, and which of them are selected.

import vectors { vec3 }

import ./camera { Camera }
import ./geometry { Affine, Quat, Vec3 }

// Where an object is in its parent's space. It scales, then rotates, and then moves to `position`.
pub data Transform {
  position: Vec3 = vec3(0.0, 0.0, 0.0),
  rotation: Quat = Quat.identity(),
  scale: Vec3 = vec3(1.0, 1.0, 1.0),
}

internal fn Transform.is_finite(self) -> Bool {
  @position.is_finite() and @scale.is_finite() and @rotation.parts.all(part => part.is_finite())
}

// Returns the step from the object's origin to a point in its own space, in its parent's space.
internal fn Transform.arm(self, point: Vec3) -> Vec3? {
  @rotation.normalize()?.rotate(point * @scale)
}

pub data Object { transform: Transform = Transform {}, parent: Int? = none }

// The ids are the caller's own. Only the selected objects, the pivot's object and their ancestors
// are read, so the rest may be left out.
pub data Scene { camera: Camera, objects: Map<Int, Object> = Map(), selected: List<Int> = [] }

// `after` is the transform that the object should have now. `before` is the one that it had when
// the handle was grabbed, which is what an undo would need.
pub data Change { id: Int, before: Transform, after: Transform }

// Whether the new transform is finite, and hasn't flattened or mirrored the object.
internal inline fn Change.is_harmless(self) -> Bool {
  (from, to) = (@before.scale, @after.scale)
  @after.is_finite()
    and has_same_sign(from.x, to.x)
    and has_same_sign(from.y, to.y)
    and has_same_sign(from.z, to.z)
}

fn has_same_sign(a: F64, b: F64) -> Bool {
  if a > 0.0 { b > 0.0 } else if a < 0.0 { b < 0.0 } else { b == 0.0 }
}

// Each case holds the id of the object that's at fault. For `flat_parent` that's the held object,
// and not its flat ancestor.
pub type BadScene =
  | unknown_object(Int)
  | parent_cycle(Int)
  | bad_transform(Int)
  | flat_parent(Int)
  | changed_parent(Int)

pub BadScene is Shown {
  fn text(self) -> Text {
    match self {
      :unknown_object(id) => "there's no object {id}"
      :parent_cycle(id) => "object {id} is its own ancestor"
      :bad_transform(id) =>
        "object {id} has a transform that isn't finite, or a rotation of all zeros"
      :flat_parent(id) => "object {id} can't be moved freely, since an ancestor's scale flattens it"
      :changed_parent(id) => "object {id}'s parent has changed since the drag began"
    }
  }
}

// Gives each object its new transform. One that was deleted during the drag stays deleted.
pub fn Scene.apply(edit self, changes: [Change]) {
  claim is_applied(old @objects, changes, @objects)

  for at, change in changes {
    invariant is_applied(old @objects, changes[..at], @objects)

    if edit @objects.get(change.id) is some(object) { object.transform = change.after }
  }
}

// Returns the transform from an object's own space to the world.
pub fn Scene.world(self, id: Int) -> Affine fails BadScene {
  @descend_to(id, _ => {})
}

// Does the same, and shows `visit` each transform to the world on the way down from the farthest
// ancestor, ending with the object's own.
internal fn Scene.descend_to(self, id: Int, visit: fn(Affine)) -> Affine fails BadScene {
  var world = Affine.identity()
  for each_id in @lineage([id]) {
    world = @world_under(each_id, world)
    visit(world)
  }

  world
}

// Returns an object's transform to the world, given its parent's.
internal fn Scene.world_under(self, id: Int, parent: Affine) -> Affine fails BadScene {
  Transform { position, rotation, scale } = @objects[id].transform

  // A rotation that was stored in F32s is slightly off a length of 1.
  unit = rotation.normalize() else fail BadScene.bad_transform(id)
  world = parent.times(Affine.from_scale_rotation_translation(scale, unit, position))
  if not [world.at, world.linear.x, world.linear.y, world.linear.z].all(v => v.is_finite()) {
    fail BadScene.bad_transform(id)
  }

  world
}

// Lists these objects and all their ancestors, once each, with every parent before its children.
internal fn Scene.lineage(self, ids: [Int]) -> List<Int> fails BadScene {
  var ordered = Set<Int>(), chain = List<Int>()
  for start in ids {
    var next: Int? = start
    while next is some(id) and not ordered.has(id) {
      decreases @objects.size - chain.size

      object = @objects.get(id) else fail BadScene.unknown_object(id)
      if chain.size >= @objects.size { fail BadScene.parent_cycle(id) }
      chain.push(id)
      next = object.parent
    }

    while chain.pop() is some(id) { ordered.add(id) }
  }

  ordered.keys()
}

// Each object that a change names has a change's transform, and nothing else is different.
pub spec fn is_applied(
  before: Map<Int, Object>,
  changes: [Change],
  after: Map<Int, Object>,
) -> Bool {
  every id: Int {
    if before.get(id) is some(was) and any change in changes { change.id == id } {
      after.get(id) is some(now)
        and now.parent == was.parent
        and any change in changes { change.id == id and identical(change.after, now.transform) }
    } else {
      identical(after.get(id), before.get(id))
    }
  }
}

// This has no limit, where `any levels: Int` would stop at 64 bits.
pub spec data Levels { count: Int }

// Whether `other` is one of the object's nearest `levels` ancestors.
pub spec fn is_under(scene: Scene, id: Int, other: Int, levels: Int) -> Bool {
  if levels <= 0 { return false }
  parent = scene.objects.get(id)?.parent else return false
  parent == other or is_under(scene, parent, other, levels - 1)
}

// No object that's changed is under another that is.
pub spec fn are_apart(scene: Scene, changes: [Change]) -> Bool {
  every change in changes {
    every other in changes {
      every levels: Levels { not is_under(scene, change.id, other.id, levels.count) }
    }
  }
}
