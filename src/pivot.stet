// What the held objects turn and scale about.

// `mean` is the mean of the held origins, and `last` is the origin of the one that gives the local
// axes. `each` has its handles there too, but every object turns and scales about its own origin.
pub type Pivot = mean | last | each
