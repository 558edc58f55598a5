// What the held objects turn and scale about.

import ./geometry { Vec3 }

pub type Point = Vec3 where it.is_finite()

// `mean` is the mean of the held origins, and `last` is the origin of the one that gives the local
// axes. `each` has its handles there too, but every object turns and scales about its own origin.
// `point` is in the space of the object with that id, scale included, or with none, in the world.
// While that object isn't in the scene, `mean` applies instead.
// Beware that keeping a point still can carry a skewed object far, even in a small turn or scaling.
pub type Pivot = mean | last | each | point(Point, Int?)

// `after` is the pivot option to set now. `before` is the one at the grab, for an undo.
pub data PivotChange { before: Pivot, after: Pivot }
