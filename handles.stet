// Turns pointer drags on arrows, planes and rings into movement, rotation and scaling of 3D
// objects.

pub module

import ./src/camera
import ./src/geometry

pub type Vec2 = geometry.Vec2
pub type Vec3 = geometry.Vec3
pub type Quat = geometry.Quat

pub type Camera = camera.Camera
pub type Lens = camera.Lens
pub type BadCamera = camera.BadCamera
