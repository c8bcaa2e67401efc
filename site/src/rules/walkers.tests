fn on_the_road(role: Role) -> Walker {
  Walker(role, Vector {}, [Vector { x: 30.0, y: 40.0 }, Vector { x: 30.0, y: 90.0 }])
}

fn walk(edit walker: Walker, ticks: Int) {
  for _ in 0..ticks { walker.advance() }
}

test "a walker who's left alone follows the route to its end" {
  var walker = on_the_road(:gatecrasher)
  expect walker.ticks_left() == 100
  walk(edit walker, 98)
  expect not walker.has_gone()
  walk(edit walker, 4)
  expect walker.has_gone() and walker.position.distance_to(Vector { x: 30.0, y: 90.0 }) < 0.001
}

test "a sneak freezes when barked at, and then runs back the way he came" {
  var walker = on_the_road(:gatecrasher)
  walk(edit walker, 50)
  expect walker.confront(149) is none
  walk(edit walker, 10)
  expect walker.walked == 50.0
  expect walker.confront(1) == Duty.bark
  expect walker.confront(1) is none
  walk(edit walker, 30)
  expect walker.has_gone() and walker.position.length() < 0.001
}

test "Heracles walks on while he's barked at" {
  var walker = on_the_road(:heracles)
  expect walker.confront(2) is none
  walker.advance()
  expect walker.walked > 0.0
}

test "sniffing an impostor leaves a sneak to turn back" {
  var walker = on_the_road(:impostor)
  expect walker.confront(170) == Duty.sniff
  expect walker.role == :gatecrasher and walker.needs_attention()
  expect walker.confront(150) == Duty.bark
}

// How far each kind walks in a second, and how much work he takes. A new kind needs a row here.
table measure(role: Role) -> (F64, Int) {
  :shade       => (40.8, 170)
  :impostor    => (40.8, 170)
  :gatecrasher => (60.0, 150)
  :robber      => (57.0, 150)
  :psyche      => (51.0, 150)
  :orpheus     => (42.0, 220)
  :sisyphus    => (69.0, 150)
  :heracles    => (48.0, 1100)
}

test "each kind of walker has his own pace, and takes his own amount of work" {
  role = each(Role.all)
  (distance, work) = measure(role)
  var walker = Walker(role, Vector {}, [Vector { x: 500.0 }])
  walk(edit walker, 60)
  expect (walker.position.x - distance).abs() < 0.001
  expect walker.confront(work - 1) is none
  expect walker.confront(1) == role.duty
}
