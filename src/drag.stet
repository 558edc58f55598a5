// One drag, from the grab until it's released or canceled.

import vectors { vec3 }

import ./ancestry { Ancestry }
import ./dial { Bearing, Dial, Sweep }
import ./geometry { Vec2, Vec3 }
import ./handle { Handle, Tool }
import ./layout { Layout }
import ./motion { Motion }
import ./options { Snap }
import ./pivot { Pivot, PivotChange }
import ./placement { Placement }
import ./readout { Readout }
import ./scene { BadScene, Change, Scene, are_apart }
import ./selection { Target, are_targets }
import ./slide
import ./snap { to_step }
import ./stretch

// How many degrees a ring may turn while the pointer travels an arrow's length. That's 6 a pixel at
// the default size, which is enough to follow the rim of a ring that's 10 degrees from edge-on.
const fastest_turn = 600.0

pub type BadPointer = not_finite | too_far

pub BadPointer is Shown {
  fn text(self) -> Text {
    match self {
      :not_finite => "the pointer's position isn't finite"
      :too_far => "the drag would take an object's transform past what its numbers can hold"
    }
  }
}

// The layout and the targets are as they were at the grab. If they followed the scene, the drag's
// own changes would feed back into it.
pub type Drag {
  pub readonly handle: Handle,
  pub readonly layout: Layout,
  // A drag that places the pivot has no targets, and any other has no placement.
  pub readonly targets: List<Target>,
  placement: Placement?,
  // The pivot option, as far as it has been placed.
  pub readonly pivot: Pivot,
  pub readonly ancestry: Ancestry,
  pub readonly readout: Readout,
  pub readonly is_approximate: Bool = false,
  pub readonly grabbed_at: Vec2,
  pub readonly pointer: Vec2,
  // Whether the pointer has been anywhere but where it grabbed.
  pub readonly has_left_grab: Bool = false,
  pub readonly dial: Dial,
}
  // A handle that's withdrawn is never grabbed.
  claim @layout.offers(@handle)
  claim @ancestry.separates(@targets)
  claim (@readout is :rotated(_, _)) == (@handle.tool == :rotate)
  claim if @readout is :moved(_) { not @is_approximate }
  claim @layout.anchors_each()
  claim (@placement is not none) == (@handle.tool == :place)
  claim if @handle.tool == :place { @targets.is_empty() }
  claim if @readout.is_nothing() { identical(@pivot, @layout.options.pivot) }

pub fn Drag.new(
  scene: Scene,
  handle: Handle,
  layout: Layout,
  take targets: List<Target>,
  pointer: Vec2,
) -> Drag fails BadScene {
  proved require layout.offers(handle), layout.anchors_each(), are_targets(scene, targets)

  readout: Readout = match handle.tool {
    :move | :place => :moved(Vec3.zero())
    :rotate => :rotated(0.0, layout.ring_axis(handle))
    :scale => :scaled(vec3(1.0, 1.0, 1.0))
  }

  ancestry = Ancestry.of(scene, targets)
  pivot = layout.options.pivot
  var placement: Placement? = none
  if handle.tool == :place {
    last = targets.last() else panic("there are no handles without a target")
    placement = Placement.of(scene, layout.frame, last.id)
    targets = []
  }

  Drag {
    handle,
    layout,
    targets,
    placement,
    pivot,
    ancestry,
    readout,
    grabbed_at: pointer,
    pointer,
    dial: Dial.new(),
  }
}

// Returns each target's new transform. A failure leaves the drag as it was.
pub fn Drag.follow(edit self, scene: Scene, pointer: Vec2, snap: Snap) -> List<Change>
    fails BadScene | BadPointer {
  claim identical(@targets, old @targets)
  claim if fails { identical(self, old self) }
  claim if succeeds {
    is_one_each(@targets, result) and every change in result { change.is_harmless() }
  }

  claim if succeeds { are_apart(scene, result) }
  claim if succeeds { stays_within(@handle.tool, result) }
  claim if succeeds and @is_about_each() { keeps_positions(result) }
  claim if succeeds and pointer.is_finite() { @keeps_to_grid(@readout, snap) }
  claim if succeeds and @handle.tool == :rotate { @has_turned(old self, pointer, snap) }
  claim if succeeds and (old self).is_at_grab(pointer) and not (snap.grid and old @has_left_grab) {
    @is_at_grab(pointer) and changes_nothing(result) and @has_left_grab == old @has_left_grab
  }

  @ancestry.check(scene)
  proof @ancestry.keeps_apart(scene, @targets)

  var dial = @dial
  readout: Readout = match @handle.tool {
    :move | :place => :moved(@distances(pointer, snap) else fail BadPointer.too_far)
    :rotate => {
      if not @layout.is_at_hub(pointer) {
        dial = dial.turned_to(@bearing(pointer), @sweep(pointer))
      }

      :rotated(to_step(dial.degrees(), snap.rotate), @layout.ring_axis(@handle))
    }
    :scale => :scaled(stretch.factors(@layout, @handle, pointer - @grabbed_at, snap.scale))
  }

  motion = Motion.of(readout, @layout.frame, @handle.grip)
  changes = @targets.map(target => {
    after = motion.apply(@layout.frame, target)
    Change { id: target.id, before: target.before, after: after else fail BadPointer.too_far }
  })

  if not changes.all(change => change.is_harmless()) { fail BadPointer.too_far }
  @pivot = @pivot_for(readout) else fail BadPointer.too_far
  @is_approximate = any at, target in @targets {
    motion.is_approximate(@layout.frame, target, changes[at].after)
  }

  @readout = readout
  @pointer = pointer
  @has_left_grab = @is_under_way(pointer)
  @dial = dial
  changes
}

// Returns how far a move goes along each of the frame's axes.
fn Drag.distances(self, pointer: Vec2, snap: Snap) -> Vec3? {
  claim if @is_at_grab(pointer) and not (snap.grid and @has_left_grab) {
    result is some(by) and by == Vec3.zero()
  }

  claim if pointer.is_finite() and result is some(by) { @keeps_to_grid(:moved(by), snap) }

  smooth = slide.distances(@layout, @handle.grip, pointer - @grabbed_at)

  // The grid waits for the pointer to move, or a mere click would pull the object onto it.
  if snap.grid
      and snap.move is some(step)
      and @layout.options.axes == :world
      and @is_under_way(pointer) {
    return slide.snapped_to_grid(@layout, @handle.grip, smooth, step)
  }

  slide.snapped(@layout, smooth, snap.move)
}

fn Drag.is_under_way(self, pointer: Vec2) -> Bool { @has_left_grab or pointer != @grabbed_at }

fn Drag.pivot_for(self, readout: Readout) -> Pivot? {
  if @placement is some(placement) and readout is :moved(by) and by != Vec3.zero() {
    return placement.moved(@layout.frame, by)
  }

  @layout.options.pivot
}

// Returns what the caller is told of the pivot, if this drag places it.
pub fn Drag.pivot_change(self, after: Pivot) -> PivotChange? {
  if @placement is none { none } else { PivotChange { before: @layout.options.pivot, after } }
}

fn Drag.bearing(self, pointer: Vec2) -> Bearing {
  (from, to) = (@layout.spoke(@handle, @grabbed_at), @layout.spoke(@handle, pointer))
  radians = from.cross(to).dot(@layout.ring_axis(@handle)).atan2(from.dot(to))
  Bearing.of(radians.to_degrees()) else fail BadPointer.too_far
}

// Near the pivot, and more so on a slanted ring, a pixel can swing the bearing by half a turn. So
// the ring turns only as far as the pointer's travel allows, and makes up the rest as that goes on.
fn Drag.sweep(self, pointer: Vec2) -> Sweep {
  claim if pointer.is_finite() and pointer == @pointer { result == 0.0 }

  min((pointer - @pointer).length() / @layout.options.size * fastest_turn, 180.0)
}

// Returns the changes that put every target back.
pub fn Drag.undo(self) -> List<Change> {
  claim is_one_each(@targets, result) and changes_nothing(result)

  @targets.map(target => Change { id: target.id, before: target.before, after: target.before })
}

pub spec fn Drag.has_targets_of(self, scene: Scene) -> Bool {
  if @handle.tool == :place { @targets.is_empty() } else { are_targets(scene, @targets) }
}

pub spec fn Drag.is_about_each(self) -> Bool {
  @layout.options.pivot is :each and @handle.tool is :rotate | :scale
}

// The drag was grabbed at this pixel, and amounts to nothing so far.
pub spec fn Drag.is_at_grab(self, pixel: Vec2) -> Bool {
  pixel.is_finite()
    and @grabbed_at == pixel
    and @pointer == pixel
    and @dial.degrees() == 0.0
    and @readout.is_nothing()
}

// If the grid applies, and this readout moves the handles, it takes their center onto the grid.
pub spec fn Drag.keeps_to_grid(self, readout: Readout, snap: Snap) -> Bool {
  (:moved(by), some(step)) = (readout, snap.move) else return true
  not (snap.grid and @layout.options.axes == :world)
    or by == Vec3.zero()
    or slide.lands_on_grid(@layout.frame.center, @handle.grip, by, step)
}

// That's 6 degrees for each hundredth of an arrow's length that the pointer travels, up to 180.
pub spec fn Drag.sweep_allowed(self, pointer: Vec2) -> F64 {
  min((pointer - @pointer).length() / @layout.options.size * 600.0, 180.0)
}

// The dial holds still at the hub, and follows the pointer elsewhere. The readout is its reading,
// snapped.
pub spec fn Drag.has_turned(self, earlier: Drag, pointer: Vec2, snap: Snap) -> Bool {
  identical(@pointer, pointer)
    and @readout is :rotated(degrees, _)
    and identical(degrees, to_step(@dial.degrees(), snap.rotate))
    and if earlier.layout.is_at_hub(pointer) {
      identical(@dial, earlier.dial)
    } else {
      @dial.follows(earlier.dial, earlier.sweep_allowed(pointer))
    }
}

// There's one change for each target, and no other.
pub spec fn is_one_each(targets: [Target], changes: [Change]) -> Bool {
  changes.size == targets.size and every i, target in targets {
    changes[i].id == target.id and identical(changes[i].before, target.before)
  }
}

pub spec fn changes_nothing(changes: [Change]) -> Bool {
  every change in changes { identical(change.after, change.before) }
}

pub spec fn keeps_positions(changes: [Change]) -> Bool {
  every change in changes { identical(change.after.position, change.before.position) }
}

// Only a rotation turns an object, and only a scaling resizes it.
pub spec fn stays_within(tool: Tool, changes: [Change]) -> Bool {
  every change in changes {
    (tool == :rotate or identical(change.after.rotation, change.before.rotation))
      and (tool == :scale or identical(change.after.scale, change.before.scale))
  }
}
