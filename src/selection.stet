// Finds the held objects, which are the targets of a drag.

import ./flatness { Space }
import ./geometry { Mat3, Quat, Vec3 }
import ./scene { BadScene, Levels, Object, Scene, Transform }

// A held object, as it was before the drag.
pub data Target {
  id: Int,
  before: Transform,
  // Its origin, and a unit vector along each of its own axes, in the world.
  origin: Vec3,
  axes: Mat3,
  // Take a step in the world to a step in the parent's space, and back.
  to_parent: Mat3,
  to_world: Mat3,
}

// Returns the target's edges in the world if it had this rotation, leaving out its own scale.
pub fn Target.edges(self, rotation: Quat) -> Mat3? {
  @to_world.times(Mat3.from_quat(try rotation.normalize()))
}

// Lists the selected objects, apart from those that a selected ancestor will carry along.
pub fn find_targets(scene: Scene) -> List<Target> fails BadScene {
  claim if succeeds { are_targets(scene, result) }

  selected = Set.of(scene.selected)
  nodes = trace_lineage(scene, selected)
  var targets = List<Target>()
  for id in selected {
    invariant every target in targets { is_target(scene, target) and not _rest.has(target.id) }
    invariant every done in selected {
      _rest.has(done) or is_carried(scene, done) or has_id(targets, done)
    }

    invariant has_no_repeats(targets)

    proof carried_by_parent(scene, id)
    object = scene.objects[id]
    parent = parent_of(object, nodes)
    if not parent.moves { targets.push(Target.new(id, object.transform, parent.space)) }
  }

  targets
}

// An object in the selection's lineage. `moves` says that it or one of its ancestors is selected.
type Node { space: Space, moves: Bool = false }

fn trace_lineage(scene: Scene, selected: Set<Int>) -> Map<Int, Node> fails BadScene {
  proved require every id: Int { selected.has(id) == scene.selected.has(id) }

  claim if succeeds { is_sound(scene, result) }

  var nodes = Map<Int, Node>()
  for id in scene.lineage(scene.selected) {
    proof carried_by_parent(scene, id)
    parent = parent_of(scene.objects[id], nodes)
    space = parent.space.child(scene.world_under(id, parent.space.world))
    nodes[id] = Node { space, moves: parent.moves or selected.has(id) }
  }

  nodes
}

fn parent_of(object: Object, nodes: Map<Int, Node>) -> Node {
  parent = object.parent else return Node { space: Space.root() }
  nodes.get(parent) else panic("a lineage has parents before their children")
}

fn Target.new(id: Int, before: Transform, parent: Space) -> Target fails BadScene {
  to_parent = parent.inward() else fail BadScene.flat_parent(id)
  rotation = before.rotation.normalize() else fail BadScene.bad_transform(id)

  // The object's own scale is left out, so that one with a scale of 0 still has three axes.
  edges = parent.world.linear.times(Mat3.from_quat(rotation))
  axes = Mat3 {
    x: edges.x.normalize() else fail BadScene.flat_parent(id),
    y: edges.y.normalize() else fail BadScene.flat_parent(id),
    z: edges.z.normalize() else fail BadScene.flat_parent(id),
  }

  origin = parent.world.transform_point(before.position)
  Target { id, before, origin, axes, to_parent, to_world: parent.world.linear }
}

// The claims above are written in terms of these definitions.

// Whether one of the object's nearest `levels` ancestors is selected.
pub spec fn is_carried_within(scene: Scene, id: Int, levels: Int) -> Bool {
  if levels <= 0 { return false }
  parent = scene.objects.get(id)?.parent else return false
  scene.selected.has(parent) or is_carried_within(scene, parent, levels - 1)
}

pub spec fn is_carried(scene: Scene, id: Int) -> Bool {
  any levels: Levels { is_carried_within(scene, id, levels.count) }
}

// The targets are exactly the selected objects that have no selected ancestor, once each.
pub spec fn are_targets(scene: Scene, targets: [Target]) -> Bool {
  (every target in targets { is_target(scene, target) })
    and (every id in scene.selected { is_carried(scene, id) or has_id(targets, id) })
    and has_no_repeats(targets)
}

pub spec fn is_target(scene: Scene, target: Target) -> Bool {
  scene.selected.has(target.id)
    and not is_carried(scene, target.id)
    and scene.objects.get(target.id) is some(object)
    and identical(object.transform, target.before)
}

pub spec fn has_id(targets: [Target], id: Int) -> Bool {
  any target in targets { target.id == id }
}

pub spec fn has_no_repeats(targets: [Target]) -> Bool {
  every i in 0..targets.size {
    every j in 0..i { targets[i].id != targets[j].id }
  }
}

spec fn is_sound(scene: Scene, nodes: Map<Int, Node>) -> Bool {
  every id, node in nodes {
    node.moves == (scene.selected.has(id) or is_carried(scene, id))
  }
}

// An object is carried just when its parent is selected or carried.
pub proof fn carried_by_parent(scene: Scene, id: Int) {
  claim is_carried(scene, id)
    == (scene.objects.get(id)?.parent is some(parent)
      and (scene.selected.has(parent) or is_carried(scene, parent)))

  if scene.objects.get(id)?.parent is some(parent) {
    if scene.selected.has(parent) { carried_from(scene, id, Levels { count: 1 }) }
    prove every levels: Levels {
      if is_carried_within(scene, parent, levels.count) { is_carried(scene, id) }
    } by {
      carried_from(scene, id, Levels { count: levels.count + 1 })
    }

    prove every levels: Levels {
      if is_carried_within(scene, id, levels.count) and not scene.selected.has(parent) {
        is_carried(scene, parent)
      }
    } by {
      carried_from(scene, parent, Levels { count: levels.count - 1 })
    }
  }
}

proof fn carried_from(scene: Scene, id: Int, levels: Levels) {
  require is_carried_within(scene, id, levels.count)

  claim is_carried(scene, id)
}
