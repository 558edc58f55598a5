// Turns the pointer's travel into movement along a line or in a plane.
//
// The pivot keeps pace with the pointer on the screen, wherever on the handle it was grabbed. So no
// travel means no movement, and the pivot can't pass behind the camera.

import vectors { Axis, vec3 }

import ./geometry { Vec2, Vec3, unit }
import ./handle { Grip }
import ./layout { Layout }
import ./options { Positive, Snap }
import ./snap { gap_to_line, in_steps, is_whole, lands_on_line, nearest_of, to_step }

// A share of the pivot's depth at the grab. Any nearer, and rounding could hide which side it's on.
const least_depth = 1e-9

// Returns how far to move along each of the frame's axes, for a travel in pixels since the grab.
pub fn distances(layout: Layout, grip: Grip, travel: Vec2) -> Vec3 {
  claim if travel == Vec2.zero() { result == Vec3.zero() }

  if travel == Vec2.zero() { return Vec3.zero() }
  arrow_lengths = match grip {
    :line(axis) => {
      arm = layout.arm(layout.axis(axis))
      unit(axis) * (travel.dot(arm) / arm.length_squared())
    }
    :plane(axis) => {
      (first, second) = layout.sides(axis)
      shares = layout.in_plane(first, second, travel)
      unit((axis + 1) % 3) * shares.x + unit((axis + 2) % 3) * shares.y
    }
    :center => {
      shares = layout.in_plane(layout.right, layout.up, travel)
      layout.frame.to_axes.apply(layout.right * shares.x + layout.up * shares.y)
    }
    :ring(_) | :outer_ring => panic("a ring doesn't slide")
  }

  estimate = arrow_lengths * layout.options.size / layout.view.pixels_per_unit
  estimate * perspective_gain(depth_gained(layout, estimate), layout.options.reach)
}

pub fn snapped_move(layout: Layout, grip: Grip, smooth: Vec3, snap: Snap) -> Vec3? {
  if snap.grid and snap.move is some(step) and layout.options.axes == :world {
    return snapped_to_grid(layout, grip, smooth, step)
  }

  snapped(layout, smooth, snap.move)
}

// Rounds the distances to the nearest whole steps that leave the pivot in front of the camera.
// Returns none if there are none, which takes a pointer that's far beyond any screen.
pub fn snapped(layout: Layout, smooth: Vec3, step: Positive?) -> Vec3? {
  claim if smooth == Vec3.zero() { result is some(moved) and moved == Vec3.zero() }

  nearest = smooth.map(distance => to_step(distance, step))
  if nearest == Vec3.zero() or is_in_front(layout, nearest) { return nearest }

  size = try step
  goal = smooth.map(distance => in_steps(distance, size))
  in_front = corners_around(goal).filter(corner => is_in_front(layout, corner * size))
  best = try nearest_of(in_front, goal)
  best * size
}

// Does the same with steps that count from the world's origin, along just the axes that the grip
// moves. The frame's axes have to be the world's.
pub fn snapped_to_grid(layout: Layout, grip: Grip, smooth: Vec3, step: Positive) -> Vec3? {
  claim if result is some(by) { lands_on_grid(layout.frame.center, grip, by, step) }

  // Along any other axis, the pivot counts as being at 0, where it's on a line and stays there.
  start = part_moved(grip, layout.frame.center)
  goal = (start + smooth).map(place => in_steps(place, step))
  counts = goal.map(F64.round)
  prove are_whole(counts)
  nearest = gaps(start, counts, step)
  prove lands_on_grid(start, :center, nearest, step)
  if is_in_front(layout, nearest) { return nearest }

  corners = corners_around(goal)
  in_front = corners.filter(corner => is_in_front(layout, gaps(start, corner, step)))
  best = try nearest_of(in_front, goal)
  gaps(start, best, step)
}

fn part_moved(grip: Grip, place: Vec3) -> Vec3 {
  vec3(
    if moves(grip, 0) { place.x } else { 0.0 },
    if moves(grip, 1) { place.y } else { 0.0 },
    if moves(grip, 2) { place.z } else { 0.0 },
  )
}

fn moves(grip: Grip, axis: Axis) -> Bool {
  match grip {
    :line(along) => axis == along
    :plane(left_out) => axis != left_out
    :center => true
    :ring(_) | :outer_ring => panic("a ring doesn't slide")
  }
}

fn gaps(start: Vec3, counts: Vec3, step: Positive) -> Vec3 {
  claim if are_whole(counts) { lands_on_grid(start, :center, result, step) }

  vec3(
    gap_to_line(start.x, counts.x, step),
    gap_to_line(start.y, counts.y, step),
    gap_to_line(start.z, counts.z, step),
  )
}

// Lists the whole counts of steps around a place that's given in steps. One of them is at least as
// far from the camera as it is.
fn corners_around(place: Vec3) -> List<Vec3> {
  claim every corner in result { are_whole(corner) }

  (low, high) = (place.map(F64.floor), place.map(F64.ceil))
  List.filled_by(8, at => {
    vec3([low.x, high.x][at % 2], [low.y, high.y][at / 2 % 2], [low.z, high.z][at / 4])
  })
}

fn is_in_front(layout: Layout, moved: Vec3) -> Bool {
  1.0 + depth_gained(layout, moved) > least_depth
}

// Returns how much a move along the frame's axes adds to the pivot's depth, as a share of it.
fn depth_gained(layout: Layout, moved: Vec3) -> F64 {
  layout.view.away.dot(layout.frame.axes.apply(moved))
}

// An object that recedes covers fewer pixels for each unit, so it has to go farther than an
// estimate from its first pace. This returns how many times as far, when the pointer has gone that
// share of the way to the horizon. The exact answer grows without limit there, and changes sign
// beyond it, so the object stops at `reach` times its first depth.
fn perspective_gain(toward_horizon: F64, reach: F64) -> F64 {
  limit = 1.0 - 1.0 / reach
  if toward_horizon <= limit {
    1.0 / (1.0 - toward_horizon)
  } else {
    (reach - 1.0) / toward_horizon
  }
}

// A move from `start` ends on a line along each axis that the grip moves.
pub spec fn lands_on_grid(start: Vec3, grip: Grip, by: Vec3, step: Positive) -> Bool {
  (grip is :line(1 | 2) | :plane(0) or lands_on_line(start.x, by.x, step))
    and (grip is :line(0 | 2) | :plane(1) or lands_on_line(start.y, by.y, step))
    and (grip is :line(0 | 1) | :plane(2) or lands_on_line(start.z, by.z, step))
}

spec fn are_whole(counts: Vec3) -> Bool {
  is_whole(counts.x) and is_whole(counts.y) and is_whole(counts.z)
}
