# Notes

## Open questions
- **Does "end-on" cover planes and rings?** SPEC.md withdraws handles "seen nearly end-on". Here that
  means an arrow that points at the camera, and also a plane or a ring that's seen from its edge,
  since a pixel of pointer travel means too much on any of them.
- **What should a drag do when the exact result would be skewed?** A transform here is a position, a
  rotation and a scale, as editors store it, and can't hold a skew. So an object that's scaled along
  an axis that isn't one of its own has each of its own axes stretched by as much as the drag
  stretches that direction. One that's rotated inside an unevenly scaled parent turns in the parent's
  space. Its position is exact in both cases.

## Rules that must always hold
1. Grabbing a handle never moves the object.
2. Canceling a drag puts every object back exactly as it was.
3. Rotation counts whole turns: twice around reads 720°, and never wraps back to 0°.
4. When a parent and its child are both selected, the child is moved only once.
5. No drag flings an object away or ruins its transform. A handle that's seen nearly end-on can't be
   grabbed, and no pointer position yields a NaN or an infinity.
6. An object moves only in the way that its handle allows, and by the amount in the readout.
