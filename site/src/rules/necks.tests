fn reaches(necks: Necks) -> List<Int> { Head.all.map(head => necks.reach(head)) }

test "a head stops at the end of its neck" {
  var necks = Necks()
  necks.stretch(:twig, 5000)
  expect reaches(necks) == [110, 270, 110]
}

test "a head that may not cross stops at its neighbor" {
  var necks = Necks()
  necks.swing(:gobble, 2000, false)
  expect necks.bearing(:gobble) == 0 and necks.braid.crossings.is_empty()
}

test "a head that sweeps across both others crosses them in order" {
  var necks = Necks()
  for _ in 0..3 { necks.swing(:gobble, 2000, true) }
  expect necks.bearing(:gobble) == 2000
  expect necks.braid.crossings
    == [Crossing { over: :gobble, under: :twig }, Crossing { over: :gobble, under: :doze }]

  for _ in 0..3 { necks.swing(:gobble, -2000, true) }
  expect necks.bearing(:gobble) == -2000 and necks.braid.crossings.is_empty()
}

test "a crossing yanks back every head that was at full stretch" {
  var necks = Necks()
  for head in Head.all { necks.stretch(head, 270) }
  necks.swing(:doze, -100, true)
  expect reaches(necks) == [252, 234, 234]
}
