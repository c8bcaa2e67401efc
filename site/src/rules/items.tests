const mouths = [Vector { x: 1.0 }, Vector { x: 2.0 }, Vector { x: 3.0 }]

fn pass_time(edit items: Items, ticks: Int) -> List<ItemKind> {
  var sunk = List<ItemKind>()
  for _ in 0..ticks { sunk += items.advance(mouths).map(item => item.kind) }
  sunk
}

fn thrown(kinds: [ItemKind]) -> Items {
  var items = Items()
  for kind in kinds {
    items.add(Item { kind, thrown_from: Vector {}, position: Vector { x: 9.0 } })
  }

  items
}

test "a thing can be picked up once it lands, by one head" {
  var items = thrown([:stick])
  _ = pass_time(edit items, 69)
  expect not items.pick_up(:twig, 0)
  _ = pass_time(edit items, 1)
  expect items.pick_up(:twig, 0)
  expect not items.pick_up(:doze, 0)
  expect items.holder(0) == Head.twig
}

test "a head that takes a second thing leaves the first where it was carried to" {
  var items = thrown([:stick, :bone])
  _ = pass_time(edit items, 70)
  expect items.pick_up(:twig, 0)
  _ = pass_time(edit items, 1)
  expect items.pick_up(:twig, 1)
  expect items.held(:twig)?.kind == ItemKind.bone
  expect items.holder(0) is none and items.by_id.get(0)?.position == Vector { x: 2.0 }
}

test "a thing sinks after fifteen seconds on the ground, and never in a mouth" {
  var items = thrown([:stick, :bone])
  _ = pass_time(edit items, 70)
  expect items.pick_up(:twig, 0)
  expect pass_time(edit items, 899).is_empty()
  expect pass_time(edit items, 1) == [:bone]
  expect pass_time(edit items, 2000).is_empty()
  expect items.use_up(:twig)?.kind == ItemKind.stick
  expect items.by_id.size == 0
}

test "carrying a thing stops its fifteen seconds, and doesn't start them again" {
  var items = thrown([:stick])
  _ = pass_time(edit items, 70 + 600)
  expect items.pick_up(:twig, 0)
  _ = pass_time(edit items, 50)
  items.drop(:twig)
  expect pass_time(edit items, 299).is_empty()
  expect pass_time(edit items, 1) == [:stick]
}
