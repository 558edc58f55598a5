// Decides which pivot applies, where that is, and what it holds still.

import ./geometry { Affine, Vec3 }
import ./options { Axes, Options }
import ./pivot { Pivot }
import ./scene { BadScene, Scene }
import ./selection { Target }

// What a turn or a scaling holds still.
pub type Anchor =
  // A place among the targets, which their origins go around.
  | shared
  // The same, but at a given point that no target carries.
  | loose
  // A point in the space of the target with this id. The others' origins go around it.
  | hinge(Int, Vec3)
  // Every target's origin. Each target goes by the world's axes, or by its own.
  | origins(Axes)

// `pivot` is the one that applies, which may be `mean` where the option is a point. `center` is
// where it is in the world.
pub data Site { pivot: Pivot, center: Vec3, anchor: Anchor }

pub fn Site.of(scene: Scene, targets: [Target], last: Target, options: Options) -> Site
    fails BadScene {
  pivot = options.pivot
  match pivot {
    :mean => at_mean(targets)
    :last => Site { pivot, center: last.origin, anchor: :shared }
    :each => Site { pivot, center: last.origin, anchor: :origins(options.axes) }
    :point(_, some(id)) if not scene.objects.has(id) => at_mean(targets)
    :point(point, space) => {
      var center: Vec3 = point
      if space is some(id) {
        center = scene.world(id).transform_point(point)
        if hinge_of(scene, targets, id, point) is some(anchor) {
          return Site { pivot, center, anchor }
        }
      }

      // A move would leave a loose point behind.
      if options.tool == :move { at_mean(targets) } else { Site { pivot, center, anchor: :loose } }
    }
  }
}

fn at_mean(targets: [Target]) -> Site {
  Site { pivot: :mean, center: mean_origin(targets), anchor: :shared }
}

// Takes a point in an object's space up to the target that carries it, if there's one. It doesn't
// go by way of the world, since there's no way back from there into a target that's flat.
fn hinge_of(scene: Scene, targets: [Target], id: Int, point: Vec3) -> Anchor? {
  line = Set.of(scene.lineage([id]))
  carrier = try targets.first_where(target => line.has(target.id))
  var hinge = point
  for below in reverse line.keys() {
    if below == carrier.id { break }
    hinge = scene.world_under(below, Affine.identity()).transform_point(hinge)
  }

  :hinge(carrier.id, hinge)
}

// What each addition loses to rounding goes into the next, or a large group would drift off a tie.
fn mean_origin(targets: [Target]) -> Vec3 {
  // The plain sum could overflow, so each origin is divided by a power of two, which is exact.
  divisor = 2.0.powi((targets.size - 1).bit_width())
  var sum = Vec3.zero(), lost = Vec3.zero()
  for target in targets {
    share = target.origin / divisor + lost
    total = sum + share
    lost = share - (total - sum)
    sum = total
  }

  sum / (F64(targets.size) / divisor)
}
