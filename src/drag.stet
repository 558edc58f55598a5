// One drag, from the grab until it's released or canceled.

import vectors { vec3 }

import ./ancestry { Ancestry }
import ./dial { Bearing, Dial, Sweep }
import ./geometry { Vec2, Vec3 }
import ./grab { BadPointer, Grab }
import ./options { Snap }
import ./readout { Readout }
import ./scene { BadScene, Scene, are_apart }
import ./selection { Target, are_targets }
import ./slide
import ./snap { to_step }
import ./stretch
import ./subject { Outcome, Subject, changes_nothing, is_one_each, keeps_positions, stays_within }

// How many degrees a ring may turn while the pointer travels an arrow's length. That's 6 a pixel at
// the default size, which is enough to follow the rim of a ring that's 10 degrees from edge-on.
const fastest_turn = 600.0

pub type Drag {
  pub readonly grab: Grab,
  pub readonly subject: Subject,
  pub readonly ancestry: Ancestry,
  pub readonly readout: Readout,
  pub readonly is_approximate: Bool = false,
  pub readonly pointer: Vec2,
  // Whether the pointer has been anywhere but where it grabbed.
  pub readonly has_left_grab: Bool = false,
  pub readonly dial: Dial,
}
  // A handle that's withdrawn is never grabbed.
  claim @grab.layout.offers(@grab.handle)
  claim @ancestry.separates(@subject.targets())
  claim (@readout is :rotated(_, _)) == (@grab.handle.tool == :rotate)
  claim if @readout is :moved(_) { not @is_approximate }
  claim @grab.layout.anchors_each()
  claim (@subject is :pivot(_)) == (@grab.handle.tool == :place)

pub fn Drag.new(scene: Scene, grab: Grab, take targets: List<Target>) -> Drag fails BadScene {
  proved require grab.layout.offers(grab.handle), grab.layout.anchors_each()
  proved require are_targets(scene, targets)

  readout: Readout = match grab.handle.tool {
    :move | :place => :moved(Vec3.zero())
    :rotate => :rotated(0.0, grab.layout.ring_axis(grab.handle))
    :scale => :scaled(vec3(1.0, 1.0, 1.0))
  }

  ancestry = Ancestry.of(scene, targets)
  subject = Subject.of(scene, grab, targets)
  Drag { grab, subject, ancestry, readout, pointer: grab.pointer, dial: Dial.new() }
}

// Returns what the drag has done since the grab. A failure leaves the drag as it was.
pub fn Drag.follow(edit self, scene: Scene, pointer: Vec2, snap: Snap) -> Outcome
    fails BadScene | BadPointer {
  claim identical(@subject, old @subject)
  claim if fails { identical(self, old self) }
  claim if succeeds {
    is_one_each(@subject.targets(), result.changes)
      and every change in result.changes { change.is_harmless() }
  }

  claim if succeeds { are_apart(scene, result.changes) }
  claim if succeeds { stays_within(@grab.handle.tool, result.changes) }
  claim if succeeds and @is_about_each() { keeps_positions(result.changes) }
  claim if succeeds and pointer.is_finite() { @keeps_to_grid(@readout, snap) }
  claim if succeeds and @grab.handle.tool == :rotate { @has_turned(old self, pointer, snap) }
  claim if succeeds and (old self).is_at_grab(pointer) and not (snap.grid and old @has_left_grab) {
    @is_at_grab(pointer)
      and changes_nothing(result.changes)
      and @has_left_grab == old @has_left_grab
  }

  @ancestry.check(scene)
  proof @ancestry.keeps_apart(scene, @subject.targets())

  var dial = @dial
  readout: Readout = match @grab.handle.tool {
    :move | :place => :moved(@distances(pointer, snap) else fail BadPointer.too_far)
    :rotate => {
      if not @grab.layout.is_at_hub(pointer) {
        dial = dial.turned_to(@bearing(pointer), @sweep(pointer))
      }

      :rotated(to_step(dial.degrees(), snap.rotate), @grab.layout.ring_axis(@grab.handle))
    }
    :scale =>
      :scaled(stretch.factors(@grab.layout, @grab.handle, pointer - @grab.pointer, snap.scale))
  }

  outcome = @subject.outcome(@grab, readout)
  @is_approximate = outcome.is_approximate
  @readout = readout
  @pointer = pointer
  @has_left_grab = @is_under_way(pointer)
  @dial = dial
  outcome
}

// Returns how far a move goes along each of the frame's axes.
fn Drag.distances(self, pointer: Vec2, snap: Snap) -> Vec3? {
  claim if @is_at_grab(pointer) and not (snap.grid and @has_left_grab) {
    result is some(by) and by == Vec3.zero()
  }

  claim if pointer.is_finite() and result is some(by) { @keeps_to_grid(:moved(by), snap) }

  smooth = slide.distances(@grab.layout, @grab.handle.grip, pointer - @grab.pointer)

  // The grid waits for the pointer to move, or a mere click would pull the object onto it.
  if snap.grid
      and snap.move is some(step)
      and @grab.layout.options.axes == :world
      and @is_under_way(pointer) {
    return slide.snapped_to_grid(@grab.layout, @grab.handle.grip, smooth, step)
  }

  slide.snapped(@grab.layout, smooth, snap.move)
}

fn Drag.is_under_way(self, pointer: Vec2) -> Bool { @has_left_grab or pointer != @grab.pointer }

fn Drag.bearing(self, pointer: Vec2) -> Bearing {
  (from, to) =
    (@grab.layout.spoke(@grab.handle, @grab.pointer), @grab.layout.spoke(@grab.handle, pointer))
  radians = from.cross(to).dot(@grab.layout.ring_axis(@grab.handle)).atan2(from.dot(to))
  Bearing.of(radians.to_degrees()) else fail BadPointer.too_far
}

// Near the pivot, and more so on a slanted ring, a pixel can swing the bearing by half a turn. So
// the ring turns only as far as the pointer's travel allows, and makes up the rest as that goes on.
fn Drag.sweep(self, pointer: Vec2) -> Sweep {
  claim if pointer.is_finite() and pointer == @pointer { result == 0.0 }

  min((pointer - @pointer).length() / @grab.layout.options.size * fastest_turn, 180.0)
}

pub spec fn Drag.has_targets_of(self, scene: Scene) -> Bool {
  if @grab.handle.tool == :place {
    @subject.targets().is_empty()
  } else {
    are_targets(scene, @subject.targets())
  }
}

pub spec fn Drag.is_about_each(self) -> Bool {
  @grab.layout.options.pivot is :each and @grab.handle.tool is :rotate | :scale
}

// The drag was grabbed at this pixel, and amounts to nothing so far.
pub spec fn Drag.is_at_grab(self, pixel: Vec2) -> Bool {
  pixel.is_finite()
    and @grab.pointer == pixel
    and @pointer == pixel
    and @dial.degrees() == 0.0
    and @readout.is_nothing()
}

// If the grid applies, and this readout moves the handles, it takes their center onto the grid.
pub spec fn Drag.keeps_to_grid(self, readout: Readout, snap: Snap) -> Bool {
  (:moved(by), some(step)) = (readout, snap.move) else return true
  not (snap.grid and @grab.layout.options.axes == :world)
    or by == Vec3.zero()
    or slide.lands_on_grid(@grab.layout.frame.center, @grab.handle.grip, by, step)
}

// That's 6 degrees for each hundredth of an arrow's length that the pointer travels, up to 180.
pub spec fn Drag.sweep_allowed(self, pointer: Vec2) -> F64 {
  min((pointer - @pointer).length() / @grab.layout.options.size * 600.0, 180.0)
}

// The dial holds still at the hub, and follows the pointer elsewhere. The readout is its reading,
// snapped.
pub spec fn Drag.has_turned(self, earlier: Drag, pointer: Vec2, snap: Snap) -> Bool {
  identical(@pointer, pointer)
    and @readout is :rotated(degrees, _)
    and identical(degrees, to_step(@dial.degrees(), snap.rotate))
    and if earlier.grab.layout.is_at_hub(pointer) {
      identical(@dial, earlier.dial)
    } else {
      @dial.follows(earlier.dial, earlier.sweep_allowed(pointer))
    }
}
