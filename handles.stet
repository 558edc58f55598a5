// Turns pointer drags on arrows, planes and rings into movement, rotation and scaling of 3D
// objects. Send each pointer event to a `Gizmo`, apply the changes that it returns, and draw its
// shapes over the scene.

pub module

import ./src/camera
import ./src/geometry
import ./src/gizmo
import ./src/grab
import ./src/handle
import ./src/options
import ./src/pivot
import ./src/readout
import ./src/scene
import ./src/shapes

pub type Gizmo = gizmo.Gizmo

// What the caller supplies.
pub type Scene = scene.Scene
pub type Object = scene.Object
pub type Transform = scene.Transform
pub type Camera = camera.Camera
pub type Lens = camera.Lens
pub type Event = gizmo.Event

// The settings, and the ranges of their numbers.
pub type Options = options.Options
pub type Tool = handle.Tool
pub type Axes = options.Axes
pub type Pivot = pivot.Pivot
pub type Snap = options.Snap
pub type Positive = options.Positive
pub type NotNegative = options.NotNegative
pub type HandleSize = options.HandleSize
pub type WithdrawAngle = options.WithdrawAngle
pub type Fraction = options.Fraction
pub type Reach = options.Reach
pub type Point = pivot.Point

// What comes back.
pub type Response = gizmo.Response
pub type Phase = gizmo.Phase
pub type Change = scene.Change
pub type PivotChange = pivot.PivotChange
pub type Readout = readout.Readout
pub type Handle = handle.Handle
pub type Grip = handle.Grip
pub type Shape = shapes.Shape
pub type Paint = shapes.Paint

// What's refused.
pub type BadCamera = camera.BadCamera
pub type BadScene = scene.BadScene
pub type BadPointer = grab.BadPointer

// The F64 types of `vectors` and extra/space.
pub type Vec2 = geometry.Vec2
pub type Vec3 = geometry.Vec3
pub type Quat = geometry.Quat
pub type Affine = geometry.Affine
