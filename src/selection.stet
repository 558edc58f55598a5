// Works out which objects a drag changes, and where their handles go.

import ./flatness { Space }
import ./geometry { Affine, Mat3, Quat, Vec3 }
import ./options { Options }
import ./scene { BadScene, Levels, Object, Scene, Transform }

// An object that a drag changes, as it was before the drag.
pub data Target {
  id: Int,
  before: Transform,
  // Its origin, and a unit vector along each of its own axes, in the world.
  origin: Vec3,
  axes: Mat3,
  // Take a step in the world to a step in the parent's space, and back.
  to_parent: Mat3,
  to_world: Mat3,
}

// Returns the target's edges in the world if it had this rotation, leaving out its own scale.
pub fn Target.edges(self, rotation: Quat) -> Mat3? {
  @to_world.times(Mat3.from_quat(try rotation.normalize()))
}

// What a turn or a scaling holds still.
pub type Anchor =
  // A place among the targets, which their origins go around.
  | shared
  // The same, but at a given point that no target carries.
  | loose
  // A point in the space of the target with this id. The others' origins go around it.
  | hinge(Int, Vec3)
  // Every target's origin. Each target goes by the world's axes, or by its own.
  | origins(options.Axes)

// The handles' center and directions in the world. The axes are unit vectors. Under a parent that's
// mirrored they may be left-handed, and for a single object in an uneven one they may be skewed.
pub data Frame { center: Vec3, axes: Mat3, to_axes: Mat3, anchor: Anchor = :shared }

// Returns what's added to a vector in the world by scaling along the frame's axes.
pub fn Frame.growth(self, vector: Vec3, factors: Vec3) -> Vec3 {
  @axes.apply(@to_axes.apply(vector) * (factors - 1.0))
}

pub data Selection { targets: List<Target>, frame: Frame }

// Returns none if nothing is selected.
pub fn Selection.of(scene: Scene, options: Options) -> Selection? fails BadScene {
  claim if succeeds and result is some(selection) { are_targets(scene, selection.targets) }

  targets = find_targets(scene)
  last = try targets.last()
  (pivot, anchor) = locate(scene, targets, last, options)
  directions = match options.axes {
    :world => Mat3.identity()
    :local if targets.size == 1 and anchor is not :loose => last.axes
    // A stretch along axes that are nearly parallel would throw about what's away from the pivot.
    :local => squared_up(last.axes) else fail BadScene.flat_parent(last.id)
  }

  to_axes = directions.inverse() else fail BadScene.flat_parent(last.id)
  Selection { targets, frame: Frame { center: pivot, axes: directions, to_axes, anchor } }
}

// Returns where the pivot is in the world, and what it holds still.
fn locate(scene: Scene, targets: [Target], last: Target, options: Options) -> (Vec3, Anchor) {
  match options.pivot.in_scene(scene) {
    :mean => (mean_origin(targets), :shared)
    :last => (last.origin, :shared)
    :each => (last.origin, :origins(options.axes))
    :point(point, space) => {
      var pivot: Vec3 = point
      if space is some(id) {
        pivot = scene.world(id).transform_point(point)
        if hinge_of(scene, targets, id, point) is some(hinge) { return (pivot, hinge) }
      }

      // A move would leave a loose point behind.
      if options.tool == :move { (mean_origin(targets), :shared) } else { (pivot, :loose) }
    }
  }
}

// Takes a point in an object's space up to the target that carries it, if there's one. It doesn't
// go by way of the world, since there's no way back from there into a target that's flat.
fn hinge_of(scene: Scene, targets: [Target], id: Int, point: Vec3) -> Anchor? {
  line = Set.of(scene.lineage([id]))
  carrier = try targets.first_where(target => line.has(target.id))
  var hinge = point
  for below in reverse line.keys() {
    if below == carrier.id { break }
    hinge = scene.world_under(below, Affine.identity()).transform_point(hinge)
  }

  :hinge(carrier.id, hinge)
}

// What each addition loses to rounding goes into the next, or a large group would drift off a tie.
fn mean_origin(targets: [Target]) -> Vec3 {
  // The plain sum could overflow, so each origin is divided by a power of two, which is exact.
  divisor = 2.0.powi((targets.size - 1).bit_width())
  var sum = Vec3.zero(), lost = Vec3.zero()
  for target in targets {
    share = target.origin / divisor + lost
    total = sum + share
    lost = share - (total - sum)
    sum = total
  }

  sum / (F64(targets.size) / divisor)
}

// Returns unit vectors at right angles. x stays as it is, y stays in the plane of x and y, and both
// y and z stay on their own sides, so a mirror is still a mirror.
fn squared_up(axes: Mat3) -> Mat3? {
  y = try axes.x.cross(axes.y).cross(axes.x).normalize()
  z = axes.x.cross(y)
  Mat3 { x: axes.x, y, z: if z.dot(axes.z) < 0.0 { -z } else { z } }
}

// Lists the selected objects, apart from those that a selected ancestor will carry along.
fn find_targets(scene: Scene) -> List<Target> fails BadScene {
  claim if succeeds { are_targets(scene, result) }

  selected = Set.of(scene.selected)
  nodes = trace_lineage(scene, selected)
  var targets = List<Target>()
  for id in selected {
    invariant every target in targets { is_target(scene, target) and not _rest.has(target.id) }
    invariant every done in selected {
      _rest.has(done) or is_carried(scene, done) or has_id(targets, done)
    }

    invariant has_no_repeats(targets)

    proof carried_by_parent(scene, id)
    object = scene.objects[id]
    parent = parent_of(object, nodes)
    if not parent.moves { targets.push(Target.new(id, object.transform, parent.space)) }
  }

  targets
}

// An object in the selection's lineage. `moves` says that it or one of its ancestors is selected.
type Node { space: Space, moves: Bool = false }

fn trace_lineage(scene: Scene, selected: Set<Int>) -> Map<Int, Node> fails BadScene {
  proved require every id: Int { selected.has(id) == scene.selected.has(id) }

  claim if succeeds { is_sound(scene, result) }

  var nodes = Map<Int, Node>()
  for id in scene.lineage(scene.selected) {
    proof carried_by_parent(scene, id)
    parent = parent_of(scene.objects[id], nodes)
    space = parent.space.child(scene.world_under(id, parent.space.world))
    nodes[id] = Node { space, moves: parent.moves or selected.has(id) }
  }

  nodes
}

fn parent_of(object: Object, nodes: Map<Int, Node>) -> Node {
  parent = object.parent else return Node { space: Space.root() }
  nodes.get(parent) else panic("a lineage has parents before their children")
}

fn Target.new(id: Int, before: Transform, parent: Space) -> Target fails BadScene {
  to_parent = parent.inward() else fail BadScene.flat_parent(id)
  rotation = before.rotation.normalize() else fail BadScene.bad_transform(id)

  // The object's own scale is left out, so that one with a scale of 0 still has three axes.
  edges = parent.world.linear.times(Mat3.from_quat(rotation))
  axes = Mat3 {
    x: edges.x.normalize() else fail BadScene.flat_parent(id),
    y: edges.y.normalize() else fail BadScene.flat_parent(id),
    z: edges.z.normalize() else fail BadScene.flat_parent(id),
  }

  origin = parent.world.transform_point(before.position)
  Target { id, before, origin, axes, to_parent, to_world: parent.world.linear }
}

// The claims above are written in terms of these definitions.

// Whether one of the object's nearest `levels` ancestors is selected.
pub spec fn is_carried_within(scene: Scene, id: Int, levels: Int) -> Bool {
  if levels <= 0 { return false }
  parent = scene.objects.get(id)?.parent else return false
  scene.selected.has(parent) or is_carried_within(scene, parent, levels - 1)
}

pub spec fn is_carried(scene: Scene, id: Int) -> Bool {
  any levels: Levels { is_carried_within(scene, id, levels.count) }
}

// The targets are exactly the selected objects that have no selected ancestor, once each.
pub spec fn are_targets(scene: Scene, targets: [Target]) -> Bool {
  (every target in targets { is_target(scene, target) })
    and (every id in scene.selected { is_carried(scene, id) or has_id(targets, id) })
    and has_no_repeats(targets)
}

pub spec fn is_target(scene: Scene, target: Target) -> Bool {
  scene.selected.has(target.id)
    and not is_carried(scene, target.id)
    and scene.objects.get(target.id) is some(object)
    and identical(object.transform, target.before)
}

pub spec fn has_id(targets: [Target], id: Int) -> Bool {
  any target in targets { target.id == id }
}

pub spec fn has_no_repeats(targets: [Target]) -> Bool {
  every i in 0..targets.size {
    every j in 0..i { targets[i].id != targets[j].id }
  }
}

spec fn is_sound(scene: Scene, nodes: Map<Int, Node>) -> Bool {
  every id, node in nodes {
    node.moves == (scene.selected.has(id) or is_carried(scene, id))
  }
}

// An object is carried just when its parent is selected or carried.
pub proof fn carried_by_parent(scene: Scene, id: Int) {
  claim is_carried(scene, id)
    == (scene.objects.get(id)?.parent is some(parent)
      and (scene.selected.has(parent) or is_carried(scene, parent)))

  if scene.objects.get(id)?.parent is some(parent) {
    if scene.selected.has(parent) { carried_from(scene, id, Levels { count: 1 }) }
    prove every levels: Levels {
      if is_carried_within(scene, parent, levels.count) { is_carried(scene, id) }
    } by {
      carried_from(scene, id, Levels { count: levels.count + 1 })
    }

    prove every levels: Levels {
      if is_carried_within(scene, id, levels.count) and not scene.selected.has(parent) {
        is_carried(scene, parent)
      }
    } by {
      carried_from(scene, parent, Levels { count: levels.count - 1 })
    }
  }
}

proof fn carried_from(scene: Scene, id: Int, levels: Levels) {
  require is_carried_within(scene, id, levels.count)

  claim is_carried(scene, id)
}
