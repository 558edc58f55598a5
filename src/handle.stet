// Names the handles.

import vectors { Axis }

// `place` moves the pivot, and no object.
pub type Tool = move | rotate | scale | place

// What a handle lets the pointer do. A plane is named by the axis that it leaves out.
pub type Grip = line(Axis) | plane(Axis) | center | ring(Axis) | outer_ring

const red = 0xe5484d
const green = 0x46b450
const blue = 0x3e8bf0
const gray = 0xd0d0d0

// A color is 0xRRGGBB.
pub table Handle | tool: Tool | grip: Grip  | color: Int {
  move_x         | :move      | :line(0)    | red
  move_y         | :move      | :line(1)    | green
  move_z         | :move      | :line(2)    | blue
  move_yz        | :move      | :plane(0)   | red
  move_zx        | :move      | :plane(1)   | green
  move_xy        | :move      | :plane(2)   | blue
  move_view      | :move      | :center     | gray
  rotate_x       | :rotate    | :ring(0)    | red
  rotate_y       | :rotate    | :ring(1)    | green
  rotate_z       | :rotate    | :ring(2)    | blue
  rotate_view    | :rotate    | :outer_ring | gray
  scale_x        | :scale     | :line(0)    | red
  scale_y        | :scale     | :line(1)    | green
  scale_z        | :scale     | :line(2)    | blue
  scale_yz       | :scale     | :plane(0)   | red
  scale_zx       | :scale     | :plane(1)   | green
  scale_xy       | :scale     | :plane(2)   | blue
  scale_all      | :scale     | :center     | gray
  place_x        | :place     | :line(0)    | red
  place_y        | :place     | :line(1)    | green
  place_z        | :place     | :line(2)    | blue
  place_yz       | :place     | :plane(0)   | red
  place_zx       | :place     | :plane(1)   | green
  place_xy       | :place     | :plane(2)   | blue
  place_view     | :place     | :center     | gray
}
