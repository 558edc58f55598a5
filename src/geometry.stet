// The F64 forms of the vector types, which the whole package uses.

import vectors
import extra/space

pub type Vec2 = vectors.Vec2<F64>
pub type Vec3 = vectors.Vec3<F64>
pub type Quat = space.Quat<F64>
pub type Mat3 = space.Mat3<F64>
pub type Affine = space.Affine<F64>
