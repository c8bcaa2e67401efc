// Naps that are broken in every way, timed by a stopwatch that's kept outside the game.
import ./bank
import ./fixtures { quiet_shift }
import ./heads { Head }
import ./items { Item }
import ./settling { Settling }
import ./shift { Shift }
import ./vector { Vector }
import ./walkers { Walker }

const half_a_second = 30

table Errand | target: Target {
  nap        | :cushion
  bark       | :walker(0)
  fetch      | :item(0)
  pat        | :pat
  pull       | :spot(400, 480)
}

// Doze is the likeliest to be napping, so he has a move of his own.
type Move = send_doze(Errand) | send(Head, Errand) | unbraid
type Gap = Int where 0 <= it <= 40
type Moves = List<(Move, Gap)> where it.size <= 10

// Gobble is on the cushion, and has crossed a neck to get there. Doze is beside him or Orpheus.
fn napping_shift(has_lullaby: Bool) -> Shift {
  var shift = quiet_shift()
  if has_lullaby {
    shift.walkers[0] = Walker(:orpheus, Vector { x: 420.0, y: 570.0 }, [bank.gate])
  }

  expect shift.order(:gobble, :cushion)
  for _ in 0..90 { shift.advance() }
  shift.items.add(Item { kind: :skull, thrown_from: bank.ferry, position: bank.post })
  expect shift.minds.map(mind => mind.activity == :napping) == [true, false, true]
  expect not shift.dog.necks.braid.crossings.is_empty()
  shift
}

// Makes a move, and returns the heads that it should have woken.
fn make(edit shift: Shift, move: Move) -> List<Head> {
  nappers = Head.all.filter(head => shift.mind(head).activity == :napping)
  (head, errand) = match move {
    :send_doze(errand) => (Head.doze, errand)
    :send(head, errand) => (head, errand)
    :unbraid => {
      shift.start_unbraiding()
      return if shift.is_unbraiding { nappers } else { [] }
    }
  }

  naps_on = nappers.has(head) and errand == :nap and shift.mind(head).job?.target == Target.cushion
  if not shift.order(head, errand.target) { return [] }
  expect shift.mind(head).job?.target == errand.target
  if naps_on { expect shift.mind(head).activity == :napping }
  if nappers.has(head) and not naps_on { [head] } else { [] }
}

fn checked_tick(edit shift: Shift, up_at: [Int]) {
  before = copy shift
  shift.advance()
  for head in Head.all {
    must_wait = before.tick < up_at[Int(head)] and before.mind(head).has_order()
    expect (shift.mind(head).activity == :waking) == must_wait
    if not must_wait { continue }

    // He neither pulls nor works, so the tick goes just as if he had nothing to do.
    expect shift.mind(head).job == before.mind(head).job

    // Losing his target would end any settling of his, so neither starts with any.
    var with_him = copy before
    with_him.dog.settling = Settling()
    var without_him = copy with_him
    without_him.mind(head).stop()
    with_him.advance()
    without_him.advance()
    expect with_him.dog.body == without_him.dog.body and with_him.dog.necks == without_him.dog.necks
    expect with_him.walkers == without_him.walkers
    expect with_him.items == without_him.items
  }
}

test "however a nap is broken, orders wait for half a second from then, and at no other time" (
  has_lullaby: Bool,
  moves: Moves,
) {
  var shift = napping_shift(has_lullaby), up_at = [0, 0, 0]
  for (move, gap) in moves {
    for head in make(edit shift, move) { up_at[Int(head)] = shift.tick + half_a_second }
    for _ in 0..gap { checked_tick(edit shift, up_at) }
  }

  for _ in 0..2 * half_a_second { checked_tick(edit shift, up_at) }
}

test "Doze leaves his cushion for the lullaby without stopping to wake" {
  var shift = napping_shift(false)
  shift.walkers[0] = Walker(:orpheus, Vector { x: 300.0, y: 200.0 }, [bank.gate])
  shift.advance()
  expect shift.mind(:doze).activity == :reaching
  expect shift.mind(:doze).job?.target == Target.walker(0)
}

test "unbraiding goes no slower for having woken a head" {
  var woken = napping_shift(false)
  var awake = copy woken
  for edit mind in awake.minds { mind.stop() }
  woken.start_unbraiding()
  awake.start_unbraiding()
  while awake.is_unbraiding {
    woken.advance()
    awake.advance()
    expect woken.dog == awake.dog
  }

  expect not woken.is_unbraiding
}
