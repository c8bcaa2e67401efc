fn pass(edit braid: Braid, over: Head, under: Head) -> Bool {
  (braid.lane(over) - braid.lane(under)).abs() == 1 and braid.cross(Crossing { over, under })
}

fn free_lengths(braid: Braid) -> List<Int> { Head.all.map(head => braid.free_length(head)) }

test "a crossing costs its two necks more than the third" {
  var braid = Braid()
  expect pass(edit braid, :gobble, :twig)
  expect free_lengths(braid) == [234, 234, 252]
  expect braid.head_in(0) == Head.twig and braid.head_in(1) == Head.gobble
}

test "the top head undoes a crossing by going back" {
  var braid = Braid()
  expect pass(edit braid, :gobble, :twig) and pass(edit braid, :gobble, :twig)
  expect braid == Braid()
}

test "getting back in order some other way restores nothing" {
  var braid = Braid()
  expect pass(edit braid, :gobble, :twig) and pass(edit braid, :twig, :gobble)
  expect Head.all.map(head => braid.lane(head)) == [0, 1, 2]
  expect free_lengths(braid) == [198, 198, 234]
}

test "a full braid can only be undone" {
  var braid = Braid()
  for _ in 0..3 {
    expect pass(edit braid, :gobble, :twig) and pass(edit braid, :twig, :gobble)
  }

  expect free_lengths(braid) == [54, 54, 162]
  expect not pass(edit braid, :doze, :twig)
  expect pass(edit braid, :twig, :gobble)
  expect braid.crossings.size == 5
}

test "any tangle comes out when its record is played backward" (moves: List<Crossing>) {
  var braid = Braid()
  for move in moves { _ = pass(edit braid, move.over, move.under) }
  for crossing in braid.crossings.reversed() {
    expect pass(edit braid, crossing.over, crossing.under)
  }

  expect braid == Braid()
}
