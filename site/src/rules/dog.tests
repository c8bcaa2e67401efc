import ./bank
import ./fixtures { Across, Down }

fn at(x: Int, y: Int) -> Aim {
  Aim { target: :spot(x, y), point: Vector { x: F64(x), y: F64(y) }, strength: 1.0 }
}

fn strain_for(edit dog: Dog, ticks: Int, aims: [Aim]) {
  for _ in 0..ticks { dog.advance(aims) }
}

test "a head drags the body until it can touch its target" {
  var dog = Dog {}
  strain_for(edit dog, 240, [Aim {}, at(135, 350), Aim {}])
  expect dog.touches(:twig, bank.ferry)
  expect 380.0 < dog.body.shoulders.x < 460.0
}

test "two heads drag the body faster than one" {
  var one = Dog {}, two = Dog {}
  strain_for(edit one, 40, [Aim {}, at(0, 370), Aim {}])
  strain_for(edit two, 40, [at(0, 370), at(0, 370), Aim {}])
  expect bank.post.x - two.body.shoulders.x > 1.8 * (bank.post.x - one.body.shoulders.x) > 50.0
}

test "opposite pulls cancel, and the third head decides" {
  var dog = Dog {}
  strain_for(edit dog, 200, [at(680, -630), Aim {}, at(680, 1370)])
  expect dog.body.shoulders.distance_to(bank.post) < 15.0
  strain_for(edit dog, 100, [at(680, -630), at(0, 370), at(680, 1370)])
  expect dog.body.shoulders.x < 560.0 and (dog.body.shoulders.y - 370.0).abs() < 15.0
}

test "swapping two heads' targets crosses their necks once, and swapping back undoes it" {
  var dog = Dog {}
  strain_for(edit dog, 120, [at(520, 480), at(500, 370), at(620, 560)])
  expect dog.necks.braid.crossings == [Crossing { over: :gobble, under: :twig }]
  strain_for(edit dog, 120, [at(520, 260), at(500, 370), at(620, 560)])
  expect dog.necks.braid.crossings.is_empty()
}

test "the top head going back undoes a crossing, even if the other has further to go" {
  var dog = Dog {}
  strain_for(edit dog, 120, [at(760, 180), at(500, 390), at(500, 320)])
  expect dog.necks.braid.crossings == [Crossing { over: :doze, under: :twig }]
  strain_for(edit dog, 120, [at(760, 180), at(600, 200), at(500, 335)])
  expect dog.necks.braid.crossings.is_empty()
}

// Gobble crosses Twig, and is then led straight back. This is how long the crossing lasts.
fn ticks_crossed(lead_back: fn(edit [Aim; 3])) -> Int {
  var dog = Dog {}, aims = [at(520, 480), at(500, 370), at(620, 560)], ticks = 0
  while dog.necks.braid.crossings.is_empty() { dog.advance(aims) }
  lead_back(edit aims)
  while not dog.necks.braid.crossings.is_empty() and ticks < 600 {
    dog.advance(aims)
    ticks += 1
  }

  ticks
}

test "a head follows his target back after a second and a half, or at once if either has a new one" {
  back = at(520, 260)
  expect ticks_crossed((edit aims) => aims[0].point = back.point) == 91
  expect ticks_crossed((edit aims) => aims[0] = back) == 1
  for (other, ticks) in [(Head.twig, 1), (:doze, 91)] {
    crossed_for = ticks_crossed((edit aims) => {
      aims[0].point = back.point
      aims[Int(other)].target = :ferry
    })

    expect crossed_for == ticks
  }
}

test "heads that share a target don't tangle" {
  var dog = Dog {}
  strain_for(edit dog, 300, [at(300, 200), at(300, 200), at(300, 200)])
  expect dog.necks.braid.crossings.is_empty()
  expect Head.all.all(head => dog.touches(head, Vector { x: 300.0, y: 200.0 }))
}

test "wherever the heads are sent, they stay on their necks and can be unbraided" (
  errands: List<[(Across, Down); 3]>,
) {
  var dog = Dog {}
  for errand in errands[..min(errands.size, 8)] {
    for _ in 0..45 {
      dog.advance(errand.map(((x, y)) => at(x, y)))
      expect bank.within_yard(dog.body.shoulders) == dog.body.shoulders
      for head in Head.all {
        free_length = F64(dog.necks.braid.free_length(head))
        expect dog.position(head).distance_to(dog.knot()) <= free_length + 0.001
        expect dog.position(head).distance_to(dog.body.shoulders) <= 270.001
      }
    }
  }

  for _ in 0..240 {
    before = copy dog.necks.braid.crossings
    dog.unbraid()
    expect dog.necks.braid.crossings == before[..dog.necks.braid.crossings.size]
  }

  expect dog.necks.braid.crossings.is_empty()
}

test "a crossing comes out even if every head starts on the same side" {
  var dog = Dog {}
  strain_for(edit dog, 45, [at(0, 0), at(0, 0), at(0, 0)])
  strain_for(edit dog, 45, [at(0, 0), at(0, 0), at(124, 0)])
  strain_for(edit dog, 45, [at(0, 0), at(256, 114), at(0, 81)])
  expect not dog.necks.braid.crossings.is_empty()
  for _ in 0..240 { dog.unbraid() }
  expect dog.necks.braid.crossings.is_empty()
}

test "any tangle comes out within four seconds, wherever it leaves the heads" (
  swings: List<(Head, Bearing)>,
) {
  var dog = Dog {}
  for (head, bearing) in swings {
    for _ in 0..3 { dog.necks.swing(head, bearing, true) }
    dog.necks.stretch(head, 270)
  }

  for _ in 0..240 { dog.unbraid() }
  expect dog.necks.braid.crossings.is_empty()
}

test "in a tug of war, the body goes with the head that pulls harder" {
  var dog = Dog {}
  strain_for(edit dog, 200, [Aim { ..at(680, -630), strength: 0.5 }, Aim {}, at(680, 1370)])
  expect dog.body.shoulders.y > 550.0
}

test "the body lurches under a steady pull, and turns to face it" {
  var dog = Dog {}, speeds = List<F64>()
  for _ in 0..120 {
    dog.advance([Aim {}, at(-2000, 370), Aim {}])
    speeds.push(dog.body.velocity.length())
  }

  // Without the lurch, it would settle at 2.64.
  expect speeds[60..].any(speed => speed > 3.0) and speeds[60..].any(speed => speed < 2.2)
  strain_for(edit dog, 120, [Aim {}, at(400, 5000), Aim {}])
  expect polar(dog.body.facing, 1.0).y > 0.99
}

test "the free necks begin where the braid ends" {
  var dog = Dog {}
  for _ in 0..2 { dog.necks.swing(:gobble, 2000, true) }
  dog.necks.stretch(:gobble, 1000)
  knot = bank.post - Vector { x: 2.0 * 18.0 }
  expect dog.knot().distance_to(knot) < 0.001
  expect (dog.position(:gobble).distance_to(knot) - (270.0 - 2.0 * 36.0)).abs() < 0.001
}

test "a head touches what's within a head's length of its neck's end" {
  dog = Dog {}
  end = bank.post - Vector { x: 110.0 }
  expect dog.touches(:twig, end + Vector { y: 69.9 })
  expect not dog.touches(:twig, end + Vector { y: 70.1 })
}

test "the body glides to a stop while the heads unbraid" {
  var dog = Dog {}
  strain_for(edit dog, 30, [Aim {}, at(0, 370), Aim {}])
  expect dog.body.velocity.length() > 1.0
  for _ in 0..60 { dog.unbraid() }
  expect dog.body.velocity.length() < 0.01
}
