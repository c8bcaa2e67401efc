import ./bank
import ./fixtures { quiet_shift }
import ./items { Item, ItemKind }
import ./terms { Terms }
import ./walkers { Role, Walker }

fn at(x: F64, y: F64) -> Vector { Vector { x, y } }

fn busy_bank() -> Shift {
  var shift = quiet_shift()
  shift.walkers[0] = Walker(:shade, at(300.0, 400.0), [bank.gate])
  shift.walkers[1] = Walker(:impostor, at(400.0, 400.0), [bank.gate])
  shift.walkers[2] = Walker(:robber, bank.cushion + at(40.0, 0.0), [bank.gate])
  shift.items.add(Item { kind: :cake, thrown_from: bank.ferry, position: at(300.0, 100.0) })
  shift.items.add(Item { kind: :skull, thrown_from: bank.ferry, position: at(300.0, 600.0) })
  shift
}

test "each command finds its own kind of target" {
  shift = busy_bank()
  found = Command.all.map(command => target_for(shift, :gobble, command))
  expect found == [:walker(1), :walker(2), :item(1), :item(0), :pat]
  expect target_for(Shift(:first, 1), :gobble, :bark) is none
}

test "a treat is never a chore in disguise" {
  var shift = quiet_shift()
  shift.walkers[0] = Walker(:orpheus, at(300.0, 400.0), [bank.gate])
  shift.items.add(Item { kind: :bone, thrown_from: bank.ferry, position: at(300.0, 100.0) })
  expect Head.all.map(head => target_for(shift, head, :treat)) == [:dish, :ferry, :cushion]
}

test "a striker can be given every command but one" {
  for (striker, refused) in [(Head.gobble, Command.sniff), (:twig, :fetch), (:doze, :bark)] {
    shift = Shift { ..busy_bank(), terms: Terms { strikers: [striker] } }
    for head in Head.all {
      for command in Command.all {
        expect can_give(shift, head, command) == (head != striker or command != refused)
      }
    }
  }
}

test "on strike, Twig's Treat passes over throws, and he'll take back one that he has picked up" {
  var shift = quiet_shift()
  for kind in [ItemKind.stick, :skull] { shift.items.add(lying(kind, at(300.0, 600.0), 500)) }
  expect target_for(shift, :twig, :treat) == Target.item(0)
  shift.terms.strikers = [:twig]
  expect target_for(shift, :twig, :treat) == Target.ferry and not can_give(shift, :twig, :fetch)
  expect shift.items.pick_up(:twig, 0)
  expect target_for(shift, :twig, :fetch) == Target.ferry and can_give(shift, :twig, :fetch)
}

test "after peace, Twig's Treat is a stick again" {
  var shift = quiet_shift(purse: 25, strikers: [:twig])
  shift.items.add(lying(:stick, at(300.0, 600.0), 500))
  expect target_for(shift, :twig, :treat) == Target.ferry and shift.make_peace(:twig)
  expect target_for(shift, :twig, :treat) == Target.item(0) and can_give(shift, :twig, :fetch)
}

test "Bark doesn't count on a striker whose impostor has been unmasked" {
  var shift = quiet_shift(strikers: [:doze])
  shift.walkers[0] = nearing_the_gate(:impostor, 2.0)
  shift.walkers[1] = nearing_the_gate(:robber, 9.0)
  expect shift.order(:doze, :walker(0)) and shift.walkers[0].confront(170) == Duty.sniff
  expect target_for(shift, :twig, :bark) == Target.walker(0)
}

test "a second head takes the next arrival, but joins in on the only sneak" {
  var shift = busy_bank()
  expect shift.order(:gobble, :walker(1)) and shift.order(:doze, :walker(2))
  expect target_for(shift, :twig, :sniff) == Target.walker(0)
  expect target_for(shift, :gobble, :sniff) == Target.walker(1)
  expect target_for(shift, :twig, :bark) == Target.walker(2)
}

fn nearing_the_gate(role: Role, seconds: F64) -> Walker {
  Walker(role, bank.gate - at(role.speed * 60.0 * seconds, 0.0), [bank.gate])
}

// Where Bark sends Twig and then Gobble, when Doze has an order to Heracles, who's 5 seconds out.
fn next_two_barks(robber_seconds: F64) -> List<Target> {
  var shift = quiet_shift(night: :heroes)
  shift.walkers[0] = nearing_the_gate(:heracles, 5.0)
  shift.walkers[1] = nearing_the_gate(:robber, robber_seconds)
  expect shift.order(:doze, :walker(0))
  [Head.twig, :gobble].map(head => {
    target = target_for(shift, head, :bark) else panic("there are sneaks")
    expect shift.order(head, target)
    target
  })
}

test "Bark sends a second head to Heracles, unless a free sneak is more urgent" {
  expect next_two_barks(9.0) == [:walker(0), :walker(1)]
  expect next_two_barks(3.0) == [:walker(1), :walker(0)]
}

type Seconds = Int where 1 <= it <= 9
type WalkerId = Int where 0 <= it <= 2

// An id that's none leaves that head to his cravings, which may take Doze to Orpheus.
test "Sniff and Bark go to the most urgent who's short of heads, or else to the most urgent" (
  walkers: [(Role, Seconds); 3],
  orders: [WalkerId?; 3],
) {
  var shift = quiet_shift(night: :heroes)
  for id, (role, seconds) in walkers { shift.walkers[id] = nearing_the_gate(role, F64(seconds)) }
  shift.advance()
  for head in Head.all {
    if orders[Int(head)] is some(id) { expect shift.order(head, :walker(id)) }
  }

  for (command, duty) in [(Command.sniff, Duty.sniff), (:bark, :bark)] {
    due = [0, 1, 2].filter(id => walkers[id].0.duty == duty)
    for head in Head.all {
      short = due.filter(id => {
        others = Head.all.count(other => other != head and orders[Int(other)] == id)
        others < if walkers[id].0 == :heracles { 2 } else { 1 }
      })

      wanting = if short.is_empty() { due } else { short }
      chosen = wanting.min_by(id => shift.walkers[id].ticks_left())
      expect target_for(shift, head, command) == chosen.map(id => Target.walker(id))
    }
  }
}

test "pointing finds the nearest thing, and a sneak before the furniture" {
  shift = busy_bank()
  expect target_at(shift, :twig, at(349.0, 400.0)) == Target.walker(0)
  expect target_at(shift, :twig, at(351.0, 400.0)) == Target.walker(1)
  expect target_at(shift, :twig, bank.cushion) == Target.walker(2)
  expect target_at(shift, :twig, bank.dish) == Target.dish
  expect target_at(shift, :twig, at(800.5, -30.0)) == Target.spot(800, 0)
  expect nearest_head(shift, at(565.0, 375.0)) == Head.twig
  expect nearest_head(shift, at(400.0, 400.0)) is none
}

test "pointing at the badge over Heracles finds him" {
  var shift = quiet_shift(night: :heroes)
  shift.walkers[0] = Walker(:heracles, at(400.0, 600.0), [bank.gate])
  expect target_at(shift, :doze, at(400.0, 516.0)) == Target.walker(0)
}

// The outermost points of a walker who faces right, as art/figures and art/marks paint him: the
// top and the sides of his badge, his feet, and what he carries behind and in front.
fn extremities(role: Role) -> List<Vector> {
  if role == :heracles {
    return [at(0.0, -97.0), at(-13.0, -84.0), at(24.0, 52.0), at(-32.0, 27.0), at(54.0, -66.0)]
  }

  [at(0.0, -73.0), at(-13.0, -60.0), at(18.0, 38.0), at(-38.0, -41.0), at(42.0, -35.0)]
}

type Across = Int where 220 <= it <= 860
type Down = Int where 100 <= it <= 640

test "wherever a walker is, all that's painted of him points at him, and the ground beyond doesn't" (
  role: Role,
  x: Across,
  y: Down,
) {
  position = at(F64(x), F64(y))
  var shift = quiet_shift(night: :heroes)
  shift.walkers[0] = Walker(role, position, [bank.gate])
  for side in [1.0, -1.0] {
    for part in extremities(role) {
      expect target_at(shift, :twig, position + at(side * part.x, part.y)) == Target.walker(0)
    }

    for ground in [at(side * 62.0, 0.0), at(0.0, 62.0), at(0.0, -110.0)] {
      expect target_at(shift, :twig, position + ground) != Target.walker(0)
    }
  }
}

test "pointing at the dish's handles or the cushion's tassels finds the dish or the cushion" {
  shift = quiet_shift()
  for side in [1.0, -1.0] {
    expect target_at(shift, :twig, bank.dish + at(side * 50.0, -6.0)) == Target.dish
    for tassel in [at(side * 53.0, -19.0), at(side * 55.0, 31.0)] {
      expect target_at(shift, :twig, bank.cushion + tassel) == Target.cushion
    }
  }
}

fn lying(kind: ItemKind, position: Vector, ground_left: Int) -> Item {
  Item { kind, thrown_from: bank.ferry, position, flight_left: 0, ground_left }
}

test "Fetch goes for the throw that will sink first, or takes back what's in the mouth" {
  var shift = quiet_shift()
  for ground_left in [500, 100, 300] {
    shift.items.add(lying(:skull, at(300.0, 600.0), ground_left))
  }

  expect target_for(shift, :twig, :fetch) == Target.item(1)
  expect shift.items.pick_up(:twig, 1)
  expect target_for(shift, :twig, :fetch) == Target.ferry
  expect target_for(shift, :doze, :fetch) == Target.item(2)
}

test "a shade who's been sniffed, and a thing in a mouth, are no longer targets" {
  var shift = quiet_shift()
  shift.walkers[0] = Walker(:shade, at(300.0, 400.0), [bank.gate])
  shift.items.add(lying(:skull, at(300.0, 600.0), 100))
  expect shift.walkers[0].confront(170) == Duty.sniff and shift.items.pick_up(:twig, 0)
  expect target_for(shift, :twig, :sniff) is none
  expect target_at(shift, :twig, at(300.0, 400.0)) == Target.spot(300, 400)
  for head in Head.all {
    expect target_at(shift, head, at(300.0, 600.0)) == Target.spot(300, 600)
  }
}

test "a press picks a head within 60 of it, unless a walker is clearly nearer" {
  // Twig's neck ends at 570, 370.
  var shift = quiet_shift()
  expect nearest_head(shift, at(511.0, 370.0)) == Head.twig
    and nearest_head(shift, at(509.0, 370.0)) is none
  shift.walkers[0] = Walker(:shade, at(510.0, 370.0), [bank.gate])
  expect nearest_head(shift, at(533.0, 370.0)) == Head.twig
    and nearest_head(shift, at(531.0, 370.0)) is none
}
