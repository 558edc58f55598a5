// Works out which objects a drag changes, and where their handles go.

import ./geometry { Affine, Mat3, Vec3 }
import ./scene { BadScene, Object, Scene, Transform }

// Whether the handles follow the world's axes, or those of the object that was selected last.
pub type Axes = world | local

// An object that a drag changes, as it was before the drag.
pub data Target {
  id: Int,
  before: Transform,
  // Its origin, and a unit vector along each of its own axes, in the world.
  origin: Vec3,
  axes: Mat3,
  // Takes a step in the world to a step in the parent's space.
  to_parent: Mat3,
}

// The handles' center and directions in the world. The axes are unit vectors. Under a parent that's
// mirrored or unevenly scaled they follow the object's edges, so they may be left-handed or skewed.
pub data Frame { pivot: Vec3, axes: Mat3, to_axes: Mat3 }

// Returns what's added to a vector in the world by scaling along the frame's axes.
pub fn Frame.growth(self, vector: Vec3, factors: Vec3) -> Vec3 {
  @axes.apply(@to_axes.apply(vector) * (factors - 1.0))
}

pub data Selection { targets: List<Target>, frame: Frame }

// Returns none if nothing is selected.
pub fn Selection.of(scene: Scene, axes: Axes) -> Selection? fails BadScene {
  targets = find_targets(scene)
  last = try targets.last()

  // Each origin is divided first, since their plain sum could overflow.
  var pivot = Vec3.zero()
  for target in targets { pivot += target.origin / F64(targets.size) }

  directions = match axes {
    :world => Mat3.identity()
    :local => last.axes
  }

  to_axes = directions.inverse() else fail BadScene.flat_parent(last.id)
  Selection { targets, frame: Frame { pivot, axes: directions, to_axes } }
}

// Lists the selected objects, apart from those that a selected ancestor will carry along.
fn find_targets(scene: Scene) -> List<Target> fails BadScene {
  selected = Set.of(scene.selected)
  placed = place_lineage(scene, selected)
  var targets = List<Target>()
  for id in selected {
    object = scene.objects[id]
    parent = parent_of(object, placed)
    if not parent.moves { targets.push(Target.new(id, object.transform, parent.world)) }
  }

  targets
}

// `moves` says that the object or one of its ancestors is selected.
type Placed { world: Affine, moves: Bool }

fn place_lineage(scene: Scene, selected: Set<Int>) -> Map<Int, Placed> fails BadScene {
  var placed = Map<Int, Placed>()
  for id in scene.lineage(scene.selected) {
    parent = parent_of(scene.objects[id], placed)
    world = scene.place(id, parent.world)
    placed[id] = Placed { world, moves: parent.moves or selected.has(id) }
  }

  placed
}

fn parent_of(object: Object, placed: Map<Int, Placed>) -> Placed {
  parent = object.parent else return Placed { world: Affine.identity(), moves: false }
  placed.get(parent) else panic("a lineage has parents before their children")
}

fn Target.new(id: Int, before: Transform, parent: Affine) -> Target fails BadScene {
  to_parent = parent.linear.inverse() else fail BadScene.flat_parent(id)
  rotation = before.rotation.normalize() else fail BadScene.bad_transform(id)

  // The object's own scale is left out, so that one with a scale of 0 still has three axes.
  edges = parent.linear.times(Mat3.from_quat(rotation))
  axes = Mat3 {
    x: edges.x.normalize() else fail BadScene.flat_parent(id),
    y: edges.y.normalize() else fail BadScene.flat_parent(id),
    z: edges.z.normalize() else fail BadScene.flat_parent(id),
  }

  Target { id, before, origin: parent.transform_point(before.position), axes, to_parent }
}
