// Remembers who was under whom at the grab. The targets were chosen so that none carries another,
// which only lasts while they and their ancestors keep their parents.

import ./scene { BadScene, Levels, Scene, is_under }
import ./selection { Target, are_targets, carried_by_parent, has_id, is_carried }

// The parent of each target, and of each of their ancestors.
pub type Ancestry { parents: Map<Int, Int?> }

pub fn Ancestry.of(scene: Scene, targets: [Target]) -> Ancestry {
  proved require are_targets(scene, targets)

  claim terminates
  claim result.separates(targets)

  var parents = Map<Int, Int?>()
  for at, target in targets {
    invariant every done in targets[..at] { parents.has(done.id) }
    invariant every known, _ in parents { scene.objects.has(known) }
    invariant every _, parent in parents {
      if parent is some(above) { parents.has(above) and not scene.selected.has(above) }
    }

    var next: Int? = target.id
    while next is some(id) and not parents.has(id) {
      decreases scene.objects.size - parents.size

      invariant every known, _ in parents { scene.objects.has(known) }
      invariant every done in targets[..at] { parents.has(done.id) }
      invariant parents.has(target.id) or next == target.id
      invariant if next is some(pending) { not is_carried(scene, pending) }
      invariant every _, parent in parents {
        if parent is some(above) {
          (parents.has(above) or next == above) and not scene.selected.has(above)
        }
      }

      proof carried_by_parent(scene, id)
      next = scene.objects[id].parent
      parents[id] = next
      proof pigeonhole(parents.keys(), known => known, scene.objects.keys())
    }
  }

  Ancestry { parents }
}

// Fails if one of them has a different parent now. One that has been deleted is let off.
pub fn Ancestry.check(self, scene: Scene) fails BadScene {
  claim succeeds == @holds_in(scene)

  for id, parent in @parents {
    if scene.objects.get(id) is some(object) and object.parent != parent {
      fail BadScene.changed_parent(id)
    }
  }
}

pub spec fn Ancestry.holds_in(self, scene: Scene) -> Bool {
  every id, parent in @parents {
    if scene.objects.get(id) is some(object) { object.parent == parent }
  }
}

// It goes all the way up from each target, and meets no other target on the way.
pub spec fn Ancestry.separates(self, targets: [Target]) -> Bool {
  (every target in targets { @parents.has(target.id) }) and every _, parent in @parents {
    if parent is some(above) { @parents.has(above) and not has_id(targets, above) }
  }
}

pub proof fn Ancestry.keeps_apart(self, scene: Scene, targets: [Target]) {
  require @separates(targets), @holds_in(scene)

  claim every target in targets {
    every other in targets {
      every levels: Levels { not is_under(scene, target.id, other.id, levels.count) }
    }
  } by {
    @never_under(scene, targets, target.id, other.id, levels.count)
  }
}

proof fn Ancestry.never_under(
  self,
  scene: Scene,
  targets: [Target],
  id: Int,
  other: Int,
  levels: Int,
) {
  require @separates(targets), @holds_in(scene), @parents.has(id), has_id(targets, other)

  claim not is_under(scene, id, other, levels)

  if levels > 0 and scene.objects.get(id)?.parent is some(parent) {
    @never_under(scene, targets, parent, other, levels - 1)
  }
}
