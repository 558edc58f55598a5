// Turns handles into lines and polygons on the screen. Lengths here are shares of an arrow's.

import math { pi, tau }
import vectors { vec2 }

import ./camera { Camera }
import ./drag { Drag }
import ./frame { Frame }
import ./geometry { Vec2, Vec3, plane_of }
import ./handle { Handle }
import ./layout { Layout }

// `stroke` joins the points with a line of that many pixels' width. `fill` fills their polygon,
// which can be drawn as a fan of triangles from its first point.
pub type Paint = stroke(F64) | fill

// One piece of a handle. The points are in pixels, and the color is 0xRRGGBB.
pub data Shape { handle: Handle, points: List<Vec2>, paint: Paint, color: Int, opacity: F64 }

pub const highlight_color = 0xffc933

const bold_line = 0.03
const thin_line = 0.015
const center_radius = 0.1
const cone_length = 0.2
const cone_radius = 0.065
const half_block = 0.06
const half_square = 0.12
const ring_overhang = 0.2
const tint = 0.35
const segments_per_turn = 64

// Returns every handle on offer, from back to front.
pub fn draw_all(layout: Layout, hovered: Handle? = none) -> List<Shape> {
  claim every shape in result { layout.offers(shape.handle) }

  layout.handles().flat_map(handle => {
    draw(layout, Pen.new(layout, handle, handle == hovered), layout.knob(handle))
  })
}

// Returns the handle that's held, with a guide that shows how far it has come. It isn't withdrawn
// if the drag brings it end-on, but there's nothing to draw while this camera can't see the pivot.
pub fn draw_drag(camera: Camera, drag: Drag) -> List<Shape> {
  grab = drag.grab
  start = grab.layout.frame
  frame = match drag.readout {
    :moved(by) => Frame { ..start, center: start.center + start.axes.apply(by) }
    :rotated(_, _) | :scaled(_) => start
  }

  layout = Layout.of(camera, frame, grab.layout.options) else return []
  pen = Pen.new(layout, grab.handle, true)
  knob = layout.knob(grab.handle)
  match drag.readout {
    :moved(_) => trail(layout, pen, camera.project(start.center)) + draw(layout, pen, knob)
    :rotated(degrees, axis) => {
      spoke = grab.layout.spoke(grab.handle, grab.pointer) * ring_radius(grab.handle)
      protractor(layout, pen, spoke, axis.cross(spoke), degrees)
    }
    :scaled(by) => draw(layout, pen, knob + frame.growth(knob, by))
  }
}

// The whole ring, with a wedge for the angle. Each whole turn shades the disk a little more, but
// never so much as to hide the object.
fn protractor(layout: Layout, pen: Pen, start: Vec3, quarter: Vec3, degrees: F64) -> List<Shape> {
  (center, first, second) = (layout.view.center, layout.arm(start), layout.arm(quarter))
  rim = arc(center, first, second, 0.0, tau)
  turns = (degrees / 360.0).trunc()
  sweep = (degrees - turns * 360.0).to_radians()
  wedge = [center] + arc(center, first, second, 0.0, sweep)

  var shapes = List<Shape>()
  if turns != 0.0 {
    shapes.push(pen.shape(rim, :fill, tint * (1.0 - 0.5.pow(turns.abs()))))
  }

  shapes + pen.panel(wedge) + [pen.stroke(rim, bold_line)]
}

// A line from where the pivot started, if that's still in front of the camera.
fn trail(layout: Layout, pen: Pen, start: Vec2?) -> List<Shape> {
  from = start else return []
  [pen.shape([from, layout.view.center], :stroke(thin_line * pen.size), tint)]
}

fn draw(layout: Layout, pen: Pen, knob: Vec3) -> List<Shape> {
  claim every shape in result { shape.handle == pen.handle }

  is_scaling = pen.handle.tool == :scale
  match pen.handle.grip {
    :line(axis) if is_scaling => {
      (root, tip) = (layout.pixel(layout.axis(axis) * center_radius), layout.pixel(knob))
      [pen.stroke([root, tip], bold_line), pen.fill(square(tip, half_block * pen.size))]
    }
    :line(_) => {
      shaft = [layout.pixel(knob * center_radius), layout.pixel(knob * (1.0 - cone_length))]
      [pen.stroke(shaft, bold_line), pen.fill(cone(layout, knob))]
    }
    :plane(axis) => {
      (first, second) = layout.sides(axis)
      (across, along) = (layout.arm(first * half_square), layout.arm(second * half_square))
      pen.panel(parallelogram(layout.pixel(knob), across, along))
    }
    :center if is_scaling => pen.panel(square(layout.view.center, center_radius * pen.size))
    :center if pen.handle.tool == :place => crosshair(pen, layout.view.center)
    :center => pen.panel(circle(layout.view.center, center_radius * pen.size))
    :ring(axis) => [pen.stroke(near_side(layout, layout.axis(axis)), bold_line)]
    :outer_ring => {
      [pen.stroke(circle(layout.view.center, ring_radius(pen.handle) * pen.size), thin_line)]
    }
  }
}

// The cross stays inside the circle, so this is grabbed just where the move tool's center is.
fn crosshair(pen: Pen, center: Vec2) -> List<Shape> {
  radius = center_radius * pen.size
  arms = [vec2(radius, 0.0), vec2(0.0, radius)]
  cross = arms.map(arm => pen.stroke([center - arm, center + arm], thin_line))
  pen.panel(circle(center, radius)) + cross
}

fn ring_radius(handle: Handle) -> F64 {
  if handle.grip is :outer_ring { 1.2 } else { 1.0 }
}

// Returns the part of a ring that's toward the camera, since three whole rings are a tangle. It
// runs a little past halfway, so that a ring closes smoothly as it turns to face the camera.
fn near_side(layout: Layout, axis: Vec3) -> List<Vec2> {
  (first, second) = plane_of(axis)
  toward_camera = -vec2(first.dot(layout.view.sight), second.dot(layout.view.sight))
  tilt = toward_camera.length()
  half = if tilt <= ring_overhang { pi } else { (-ring_overhang / tilt).acos() }
  nearest = toward_camera.y.atan2(toward_camera.x)
  arc(layout.view.center, layout.arm(first), layout.arm(second), nearest - half, 2.0 * half)
}

type Pen { handle: Handle, size: F64, color: Int, opacity: F64 }

fn Pen.new(layout: Layout, handle: Handle, is_highlighted: Bool) -> Pen {
  size = layout.options.size
  if is_highlighted {
    return Pen { handle, size, color: highlight_color, opacity: 1.0 }
  }

  Pen { handle, size, color: handle.color, opacity: layout.opacity(handle) }
}

fn Pen.shape(self, points: [Vec2], paint: Paint, strength: F64) -> Shape {
  Shape { handle: @handle, points: copy points, paint, color: @color, opacity: @opacity * strength }
}

fn Pen.stroke(self, points: [Vec2], width: F64) -> Shape {
  @shape(points, :stroke(width * @size), 1.0)
}

fn Pen.fill(self, points: [Vec2]) -> Shape { @shape(points, :fill, 1.0) }

// A tinted polygon with an outline.
fn Pen.panel(self, points: List<Vec2>) -> List<Shape> {
  [@shape(points, :fill, tint), @stroke(points + points.first_items(1), thin_line)]
}

// Returns the outline of an arrow's head, which is its tip and the part of its base's rim that lies
// outside the two tangents from the tip.
fn cone(layout: Layout, direction: Vec3) -> List<Vec2> {
  (tip, base) = (layout.pixel(direction), layout.pixel(direction * (1.0 - cone_length)))
  height = (tip - base).length()
  half_width = cone_radius * layout.options.size
  half_depth = half_width * direction.dot(layout.view.sight).abs()
  if not height > half_depth { return circle(base, half_width) }

  toward_tip = (tip - base) / height
  tangent = (half_depth / height).acos()
  (along, across) = (toward_tip * half_depth, toward_tip.perpendicular() * half_width)
  [tip] + arc(base, along, across, tangent, 2.0 * (pi - tangent))
}

fn parallelogram(center: Vec2, across: Vec2, along: Vec2) -> List<Vec2> {
  [
    center - across - along,
    center + across - along,
    center + across + along,
    center - across + along,
  ]
}

fn square(center: Vec2, half_side: F64) -> List<Vec2> {
  parallelogram(center, vec2(half_side, 0.0), vec2(0.0, half_side))
}

fn circle(center: Vec2, radius: F64) -> List<Vec2> {
  arc(center, vec2(radius, 0.0), vec2(0.0, radius), 0.0, tau)
}

// Follows the ellipse that's at `first` at the angle 0, and at `second` a quarter turn later. The
// sweep is at most one turn.
fn arc(center: Vec2, first: Vec2, second: Vec2, start: F64, sweep: F64) -> List<Vec2> {
  needed = (sweep.abs() / tau * F64(segments_per_turn)).ceil()
  segments = needed.to_int_clamped(1, segments_per_turn)
  List.filled_by(segments + 1, at => {
    angle = start + sweep * F64(at) / F64(segments)
    center + first * angle.cos() + second * angle.sin()
  })
}
