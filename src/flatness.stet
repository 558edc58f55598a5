// Judges whether an object's space is too flat to move anything in.

import ./geometry { Affine, Mat3 }
import ./scene { BadScene, Scene }

// A step that's taken into a squeezed space comes back out wrong by up to about 2e-15 of its
// length, divided by the share of its volume that the space keeps. At this share, that's under 1%.
const least_volume = 5e-13

// An object's own space. It's flat if the object or one of its ancestors is flat in the world.
// That's passed down, since rounding can leave a flat object's descendants a sliver of volume,
// which their own scales may enlarge.
pub type Space { pub readonly world: Affine, is_flat: Bool = false }

// Returns the world's own space, which is that of an object's parent if it has none.
pub fn Space.root() -> Space { Space { world: Affine.identity() } }

pub fn Space.of(scene: Scene, id: Int) -> Space fails BadScene {
  var space = Space.root()
  _ = scene.descend_to(id, world => { space = space.child(world) })
  space
}

// Returns the space of a child that has this transform to the world.
pub fn Space.child(self, world: Affine) -> Space {
  Space { world, is_flat: @is_flat or flattens(world.linear) }
}

// Returns what takes a step in the world to one in this space. A flat space has none.
pub fn Space.inward(self) -> Mat3? {
  if @is_flat { none } else { @world.linear.inverse() }
}

// Compares the volume with that of a cube on the longest edge, so that size alone doesn't count.
fn flattens(edges: Mat3) -> Bool {
  longest = max(edges.x.length(), max(edges.y.length(), edges.z.length()))
  not (edges / longest).determinant().abs() >= least_volume
}
