// Making peace during a night: what it changes there, and what the week keeps of it.
import json
import ./bank
import ./fixtures {
  coming_night, entries, events, gains, moods, orders, quiet_shift, run_until, send_in, throw,
  ticks_barking, twist, week_json,
}
import ./heads { Head }
import ./players { Player }
import ./shift { Shift }
import ./tally { Duty }
import ./walkers { Walker }
import ./watch { Watch }
import ./week { Week }

test "peace ends one strike for 25 obols, and is sold only to a striker" {
  var shift = quiet_shift(purse: 60, strikers: [:gobble, :twig])
  send_in(edit shift, 0, :shade)
  throw(edit shift, :stick, 500.0, 300.0)
  expect not shift.make_peace(:doze) and shift.purse() == 60 and events(shift).is_empty()
  expect shift.make_peace(:twig) and shift.purse() == 35 and shift.order(:twig, :item(0))
  expect not shift.make_peace(:twig) and shift.purse() == 35
  expect not shift.order(:gobble, :walker(0))
  expect shift.make_peace(:gobble) and shift.purse() == 10 and shift.order(:gobble, :walker(0))
  expect events(shift) == [:appeased(:twig), :appeased(:gobble)]
}

test "tonight's wages count toward peace, which can't be bought after the bell" {
  var shift = quiet_shift(purse: 24, strikers: [:doze])
  expect not shift.make_peace(:doze) and shift.purse() == 24
  send_in(edit shift, 0, :shade)
  expect shift.order(:gobble, :walker(0))
  run_until(edit shift, it => it.purse() == 25)
  var late = copy shift
  expect shift.make_peace(:doze) and shift.purse() == 0
  run_until(edit late, it => it.is_over())
  expect not late.make_peace(:doze) and late.purse() == 25
}

test "peace leaves Doze napping at 50, and he then wakes and barks as he usually does" {
  var shift = quiet_shift(purse: 25, strikers: [:doze])
  run_until(edit shift, it => moods(it)[2] == 50)
  expect shift.make_peace(:doze)
  expect shift.mind(:doze).activity == :napping and moods(shift)[2] == 50
  expect ticks_barking(shift, :doze, :robber) == 38
  send_in(edit shift, 0, :robber)
  expect shift.order(:doze, :walker(0))
  start = shift.tick
  run_until(edit shift, it => not it.mind(:doze).is_waking())
  expect shift.tick - start == 30
}

test "heads who are at work when peace is made finish just when they would have, and are thanked" {
  var shift = quiet_shift(purse: 25, strikers: [:gobble])
  throw(edit shift, :skull, 500.0, 300.0)
  expect shift.order(:twig, :item(0))
  run_until(edit shift, it => it.items.held_id(:twig) is not none)
  shift.walkers[0] = Walker(:robber, shift.dog.position(:gobble), [bank.gate])
  expect shift.order(:gobble, :walker(0))
  run_until(edit shift, it => it.mind(:gobble).activity == :barking)
  var unappeased = copy shift
  expect orders(shift) == [true, true, false] and shift.make_peace(:gobble)
  while orders(shift).has(true) and not shift.is_over() {
    shift.advance()
    unappeased.advance()
    expect shift.minds == unappeased.minds and shift.tally == unappeased.tally
  }

  expect Set.of(entries(shift)) == Set.of([(Duty.bark, some(Head.gobble)), (:fetch, :twig)])
  expect gains(shift) == [8, 8, 0]
}

test "an unbraiding goes on after peace, for as long as there are obols" {
  left = each(0, 1, 5)
  var shift = quiet_shift(purse: 26 + left, strikers: [:doze])
  twist(edit shift, 4)
  shift.start_unbraiding()
  shift.advance()
  expect shift.unbraided == 1 and shift.purse() == 25 + left
  expect shift.make_peace(:doze) and shift.is_unbraiding == (left > 0)
  run_until(edit shift, it => not it.is_unbraiding)
  expect shift.dog.necks.braid.crossings.size == max(3 - left, 0)
  expect shift.purse() == max(left - 3, 0)
}

fn second_night(obols: Int, strikers: List<Head>) -> Watch {
  coming_night(
    week_json([obols], unbraided: 5, neglected: [], moods: [82, 55, 40], strikers: strikers)
  )
}

// While there's a strike, this player saves up for peace and spends nothing on Unbraid.
fn work_until(edit watch: Watch, is_done: fn(Shift) -> Bool) {
  while not is_done(watch.shift) and not watch.shift.is_over() {
    watch.advance()
    if watch.shift.tick % 45 != 0 { continue }
    if watch.shift.terms.strikers.is_empty() {
      Player.careful.decide(edit watch)
    } else {
      Player.careful.give_an_order(edit watch)
    }
  }

  expect is_done(watch.shift)
}

test "the week keeps each peace that the stall's purse covers, and the bell charges for the rest" {
  (obols, kept) = each((0, 0), (19, 0), (24, 0), (25, 1), (49, 1), (50, 2))
  heads = [Head.doze, :gobble][..if obols < 25 { 1 } else { 2 }]
  var watch = second_night(obols, heads)
  var at_stall = copy watch.week else panic("it's a week's night")
  for head in heads {
    work_until(edit watch, it => (it.purse() else 0) >= 25)
    watch.make_peace(head)
  }

  for head in heads[..kept] { at_stall.buy(head, :peace) }
  expect watch.week == at_stall and watch.shift.terms.strikers.is_empty()
  expect at_stall.purse() == obols - 25 * kept and at_stall.strikers == heads[kept..]

  work_until(edit watch, it => it.is_over())
  earned = watch.shift.tally.all_done() - watch.shift.unbraided
  expect watch.week_after()?.purse() == obols + earned - 25 * heads.size
}

type Obols = Int where 0 <= it <= 80
type Ticks = Int where 0 <= it <= 2400

test "however often a night is given up, each strike that's over has cost 25, and no other has" (
  obols: Obols,
  strikers: List<Head>,
  tries: [[(Ticks, Head); 2]; 2],
) {
  set_time_limit(120s)
  var watch = second_night(obols, strikers)
  for offerings in tries {
    for (ticks, head) in offerings {
      end = watch.shift.tick + ticks
      work_until(edit watch, it => it.tick == end)
      watch.make_peace(head)
    }

    week = json.decode<Week>(json.encode(watch.week))
    over = Head.all.count(head => strikers.has(head) and not week.strikers.has(head))
    expect week.purse() == obols - 25 * over and week.purse() >= 0
    watch = Watch.in_week(week) else panic("there's a night to come")
  }
}
