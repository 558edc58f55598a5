// Turns pointer drags on arrows, planes and rings into movement, rotation and scaling of 3D
// objects.

pub module

import ./src/camera
import ./src/geometry
import ./src/scene
import ./src/selection

pub type Vec2 = geometry.Vec2
pub type Vec3 = geometry.Vec3
pub type Quat = geometry.Quat
pub type Affine = geometry.Affine

pub type Camera = camera.Camera
pub type Lens = camera.Lens
pub type BadCamera = camera.BadCamera

pub type Scene = scene.Scene
pub type Object = scene.Object
pub type Transform = scene.Transform
pub type BadScene = scene.BadScene
pub type Axes = selection.Axes
