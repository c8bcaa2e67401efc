import ./braid { Crossing }
import ./mind { Activity }
import ./players { Input, Player, give }
import ./tally { Duty }
import ./week { Seed, Ware }

type Move = send(Head, Target) | unbraid | wait(u8)

// A watch that refused everything would keep all of its claims.
test "a watch does just what its shift would" (night: Night, seed: u8, moves: List<Move>) {
  var watch = Watch(night, seed), plain = Shift(night, seed)
  for move in moves {
    match move {
      :send(head, target) => expect watch.order(head, target) == plain.order(head, target)
      :unbraid => {
        watch.start_unbraiding()
        plain.start_unbraiding()
      }
      :wait(ticks) => for _ in 0..Int(ticks) {
        watch.advance()
        plain.advance()
      }
    }

    shift = watch.shift
    expect (shift.tick, shift.is_unbraiding) == (plain.tick, plain.is_unbraiding)
    expect shift.dog == plain.dog and shift.minds == plain.minds and shift.tally == plain.tally
  }
}

fn checked_input(edit watch: Watch, edit purse: Int, input: Input) {
  :peace(head) = input else return give(edit watch, input)
  before = copy watch.shift
  is_sold = before.terms.strikers.has(head) and purse >= 25 and not before.is_over()
  watch.make_peace(head)
  if is_sold { purse -= 25 }
  after = watch.shift
  expect after.purse() == purse and after.minds == before.minds and after.items == before.items
  expect after.terms.strikers == before.terms.strikers.filter(it => it != head or not is_sold)
}

// `purse` is kept outside the game, from what can be seen to happen in each tick.
fn checked_tick(edit watch: Watch, edit purse: Int) {
  before = copy watch.shift
  watch.advance()
  after = watch.shift
  settled = after.tally.entries[before.tally.entries.size..]
  purse += settled.count(entry => entry.done_by is not none)
  if before.is_unbraiding {
    purse -= before.dog.necks.braid.crossings.size - after.dog.necks.braid.crossings.size
  }

  expect purse >= 0 and after.purse() == purse
  for (head, activity, duty) in [
    (Head.gobble, Activity.sniffing, Duty.sniff),
    (:doze, :barking, :bark),
  ] {
    if not before.terms.strikers.has(head) { continue }
    expect after.mind(head).activity != activity
    expect not settled.any(it => it.duty == duty and (it.done_by == head or it.helpers.has(head)))
  }

  if before.terms.strikers.has(:twig) and before.mind(:twig).has_order() {
    has_picked_up = after.items.held_id(:twig) != before.items.held_id(:twig)
    expect not has_picked_up or (after.items.held(:twig)?.kind else :cake) == :cake
  }
}

// Careful orders keep the week going, and the drawn ones between them tangle it and waste obols.
test "however a week is played, the purse adds up, strikers strike, and the braid is kept" (
  seed: Seed,
  inputs: List<Input>,
  purchases: List<(Head, Ware)>,
) {
  set_time_limit(120s)
  var week = Week(seed), purse = 5, record = List<Crossing>()
  while week.coming() is not none {
    for (head, ware) in purchases {
      before = copy week
      week.buy(head, ware)
      if week != before { purse -= [5, 25, 30, 30][Int(ware)] }
    }

    var watch = Watch.in_week(week) else panic("there's a night to come")
    expect watch.shift.dog.necks.braid.crossings == record
    while not watch.shift.is_over() {
      expect watch.week_after() is none
      checked_tick(edit watch, edit purse)
      tick = watch.shift.tick
      if tick % 45 == 0 { Player.careful.decide(edit watch) }
      if tick % 170 == 0 and not inputs.is_empty() {
        checked_input(edit watch, edit purse, inputs[tick / 170 % inputs.size])
      }
    }

    record = watch.shift.dog.necks.braid.crossings
    week = watch.week_after() else panic("the bell has gone")
    expect week.purse() == purse
  }
}

test "from an empty purse and under careless orders, the purse adds up and strikers strike" (
  night: Night,
  seed: u8,
  strikers: List<Head>,
  inputs: List<Input>,
) {
  set_time_limit(120s)
  var purse = 0
  var watch = Watch {
    shift: Shift { ..Shift(night, seed), terms: Terms { opening_purse: 0, strikers } },
  }

  while not watch.shift.is_over() {
    tick = watch.shift.tick
    if tick % 25 == 0 and not inputs.is_empty() {
      checked_input(edit watch, edit purse, inputs[tick / 25 % inputs.size])
    }

    checked_tick(edit watch, edit purse)
  }
}
