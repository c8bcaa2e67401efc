const spread = [
  Choice { target: :walker(0), lure: :work, distance: 1 },
  Choice { target: :item(1), lure: :thing(:bone), distance: 5 },
  Choice { target: :item(2), lure: :thing(:stick), distance: 300 },
  Choice { target: :item(3), lure: :thing(:stick), distance: 200 },
  Choice { target: :item(4), lure: :thing(:cake), distance: 900 },
  Choice { target: :cushion, lure: :cushion, distance: 400 },
  Choice { target: :ferry, lure: :ferry, distance: 20 },
]

test "each head picks its own favorite from the same spread" {
  expect favorite(:gobble, spread, false)?.target == Target.item(4)
  expect favorite(:twig, spread, false)?.target == Target.item(3)
  expect favorite(:doze, spread, false)?.target == Target.cushion
}

test "with a mouthful, Twig wants to take it back and not to get another" {
  expect favorite(:twig, spread, true)?.target == Target.ferry
}

test "a head that's offered nothing it likes picks nothing" {
  expect favorite(:doze, spread[..5], false) is none
  expect favorite(:doze, [], false) is none
}
