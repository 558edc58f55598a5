// Works out where the handles are in the world, and which way they point.

import ./geometry { Mat3, Vec3 }
import ./options { Options }
import ./pivot { Pivot }
import ./scene { BadScene, Scene }
import ./selection { Target }
import ./site { Anchor, Site }

// The axes are unit vectors. Under a parent that's mirrored they may be left-handed, and for a
// single object in an uneven one they may be skewed. The other fields are those of a `Site`.
pub data Frame {
  axes: Mat3,
  to_axes: Mat3,
  center: Vec3,
  pivot: Pivot = :mean,
  anchor: Anchor = :shared,
}

// Returns none if there are no targets.
pub fn Frame.of(scene: Scene, targets: [Target], options: Options) -> Frame? fails BadScene {
  last = try targets.last()
  Site { pivot, center, anchor } = Site.of(scene, targets, last, options)
  axes = match options.axes {
    :world => Mat3.identity()
    :local if targets.size == 1 and anchor is not :loose => last.axes
    // A stretch along axes that are nearly parallel would throw about what's away from the pivot.
    :local => squared_up(last.axes) else fail BadScene.flat_parent(last.id)
  }

  to_axes = axes.inverse() else fail BadScene.flat_parent(last.id)
  Frame { axes, to_axes, center, pivot, anchor }
}

// Returns what's added to a vector in the world by scaling along the frame's axes.
pub fn Frame.growth(self, vector: Vec3, factors: Vec3) -> Vec3 {
  @axes.apply(@to_axes.apply(vector) * (factors - 1.0))
}

// Returns unit vectors at right angles. x stays as it is, y stays in the plane of x and y, and both
// y and z stay on their own sides, so a mirror is still a mirror.
fn squared_up(axes: Mat3) -> Mat3? {
  y = try axes.x.cross(axes.y).cross(axes.x).normalize()
  z = axes.x.cross(y)
  Mat3 { x: axes.x, y, z: if z.dot(axes.z) < 0.0 { -z } else { z } }
}
