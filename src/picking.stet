// Finds the handle under the pointer. It measures to the shapes that are drawn, so what can be
// grabbed is always what can be seen.

import ./geometry { Vec2 }
import ./handle { Handle }
import ./layout { Layout }
import ./shapes { Shape, draw_all }

pub fn pick(layout: Layout, pointer: Vec2) -> Handle? {
  claim if result is some(handle) { layout.offers(handle) }

  // A grab there would have no direction to measure a rotation from.
  if layout.options.tool == :rotate and layout.is_at_hub(pointer) { return none }
  nearest_handle(draw_all(layout), pointer, layout.options.tolerance)
}

// Returns the handle of the nearest shape within `tolerance` pixels. The shapes go from back to
// front, and a tie goes to the one in front.
fn nearest_handle(shapes: [Shape], pointer: Vec2, tolerance: F64) -> Handle? {
  claim if result is some(handle) {
    any shape in shapes { shape.handle == handle }
  }

  var nearest: Handle? = none, least = tolerance
  for shape in shapes {
    gap = distance(shape, pointer)
    if gap <= least {
      nearest = shape.handle
      least = gap
    }
  }

  nearest
}

// Returns the pixels from the pointer to the shape's paint, which is 0 anywhere on it.
fn distance(shape: Shape, pointer: Vec2) -> F64 {
  match shape.paint {
    :stroke(width) => max(distance_to_path(shape.points, pointer) - width / 2.0, 0.0)
    :fill => {
      outline = shape.points + shape.points.first_items(1)
      if encloses(outline, pointer) { 0.0 } else { distance_to_path(outline, pointer) }
    }
  }
}

fn distance_to_path(path: [Vec2], point: Vec2) -> F64 {
  var least = F64.infinity()
  for at in 1..path.size {
    least = min(least, distance_to_segment(path[at - 1], path[at], point))
  }

  least
}

fn distance_to_segment(start: Vec2, end: Vec2, point: Vec2) -> F64 {
  (span, offset) = (end - start, point - start)
  along = offset.dot(span)
  if along <= 0.0 { return offset.length() }
  if along >= span.length_squared() { return (point - end).length() }
  offset.cross(span).abs() / span.length()
}

// A point is inside a closed path if a ray from it crosses the path an odd number of times.
fn encloses(outline: [Vec2], point: Vec2) -> Bool {
  var is_inside = false
  for at in 1..outline.size {
    (start, end) = (outline[at - 1], outline[at])
    if (start.y > point.y) == (end.y > point.y) { continue }
    crossing = start.mix(end, (point.y - start.y) / (end.y - start.y))
    if crossing.x > point.x { is_inside = not is_inside }
  }

  is_inside
}
