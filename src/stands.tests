import ./samples { semi }

test "of the places to park, just the centered one is marked so, and it's the cheapest" {
  slot = Shape.rectangle(point(5.0, 5.0), point(0.6, 0.8), 18.0, 4.0)
  roots = parked(semi(), slot, each(Gear.all))
  [centered] = roots.filter(root => root.is_centered) else panic("there's one")
  expect (semi().outline(centered.pose, 1).center - slot.center).length() < 1e-9
  expect roots.all(root => root.is_centered or root.cost > centered.cost)
  expect roots.all(root => slot.encloses(semi().outline(root.pose, 1)))
}
