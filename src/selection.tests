import ./helpers { scene_of }

type Id = Int where 0 <= it <= 5

test "the targets are the selected objects with no selected ancestor" (
  links: [Id; 6],
  selected: List<Id>,
) {
  // Each parent has a higher id than its child, so there's no cycle.
  objects =
    List.filled_by(6, id => Object { parent: if links[id] > id { links[id] } else { none } })
  var expected = List<Int>()
  for id in selected {
    var above = objects[id].parent, is_carried = false
    while above is some(ancestor) {
      if selected.any(other => other == ancestor) { is_carried = true }
      above = objects[ancestor].parent
    }

    if not is_carried { expected.push_unique(id) }
  }

  scene = scene_of(objects, selected.map(id => Int(id)))
  expect find_targets(scene).map(target => target.id) == expected
}
