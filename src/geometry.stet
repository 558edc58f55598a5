// The F64 forms of the vector types, which the whole package uses.

import vectors { Axis, vec3 }
import extra/space

pub type Vec2 = vectors.Vec2<F64>
pub type Vec3 = vectors.Vec3<F64>
pub type Quat = space.Quat<F64>
pub type Mat3 = space.Mat3<F64>
pub type Affine = space.Affine<F64>

pub fn unit(axis: Axis) -> Vec3 {
  [vec3(1.0, 0.0, 0.0), vec3(0.0, 1.0, 0.0), vec3(0.0, 0.0, 1.0)][axis]
}

pub fn column(axes: Mat3, axis: Axis) -> Vec3 { [axes.x, axes.y, axes.z][axis] }

// Returns two unit vectors at right angles to a unit vector. Seen from its tip, the second is a
// quarter turn counterclockwise from the first.
pub fn plane_of(normal: Vec3) -> (Vec3, Vec3) {
  first = normal.unit_perpendicular() else panic("a unit vector has a perpendicular")
  (first, normal.cross(first))
}
