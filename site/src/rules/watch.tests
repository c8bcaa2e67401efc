import json
import ./braid { Crossing }
import ./fixtures { Across, Down, ShiftSeed, week_json }
import ./mind { Activity }
import ./players { Input, Player, give, shop_with_care }
import ./tally { Duty }
import ./week { Seed, Ware }

type Move = send(Head, Target) | unbraid | wait(u8)

// A watch that refused everything would keep all of its claims.
test "a watch does just what its shift would" (night: Night, seed: u8, moves: List<Move>) {
  var watch = Watch(night, seed), plain = Shift(night, seed)
  for move in moves {
    match move {
      :send(head, target) => expect watch.order(head, target) == plain.order(head, target)
      :unbraid => {
        watch.start_unbraiding()
        plain.start_unbraiding()
      }
      :wait(ticks) => for _ in 0..Int(ticks) {
        watch.advance()
        plain.advance()
      }
    }

    shift = watch.shift
    expect (shift.tick, shift.is_unbraiding) == (plain.tick, plain.is_unbraiding)
    expect shift.dog == plain.dog and shift.minds == plain.minds and shift.tally == plain.tally
  }
}

// Works a week to its end. The player decides once a second, and `shop` is asked at each stall.
fn work_week(seed: Seed, shop: fn(edit Week), player: Player) -> Week {
  var week = Week(seed)
  loop {
    shop(edit week)
    var watch = Watch.in_week(week) else return week
    while not watch.shift.is_over() {
      watch.advance()
      if watch.shift.tick % 60 == 0 { player.decide(edit watch) }
    }

    week = watch.week_after() else panic("the bell has gone")
  }
}

fn weeks_finished(weeks: Int, shop: fn(edit Week), player: Player) -> Int {
  List.filled_by(weeks, seed => work_week(seed, shop, player)).count(it => it.nights_passed() == 5)
}

test "a careful player at an order a second usually finishes the week, and a blind one doesn't" {
  set_time_limit(120s)
  expect weeks_finished(10, shop_with_care, :careful) >= 8
  expect weeks_finished(10, (edit week) => {}, :blind) == 0
}

fn checked_input(edit watch: Watch, edit purse: Int, input: Input) {
  :peace(head) = input else return give(edit watch, input)
  before = copy watch.shift
  is_sold = before.terms.strikers.has(head) and purse >= 25 and not before.is_over()
  watch.make_peace(head)
  if is_sold { purse -= 25 }
  after = watch.shift
  expect after.purse() == purse and after.minds == before.minds and after.items == before.items
  expect after.terms.strikers == before.terms.strikers.filter(it => it != head or not is_sold)
}

// `purse` is kept outside the game, from what can be seen to happen in each tick.
fn checked_tick(edit watch: Watch, edit purse: Int) {
  before = copy watch.shift
  watch.advance()
  after = watch.shift
  settled = after.tally.entries[before.tally.entries.size..]
  purse += settled.count(entry => entry.done_by is not none)
  if before.is_unbraiding {
    purse -= before.dog.necks.braid.crossings.size - after.dog.necks.braid.crossings.size
  }

  expect purse >= 0 and after.purse() == purse
  for (head, activity, duty) in [
    (Head.gobble, Activity.sniffing, Duty.sniff),
    (:doze, :barking, :bark),
  ] {
    if not before.terms.strikers.has(head) { continue }
    expect after.mind(head).activity != activity
    expect not settled.any(it => it.duty == duty and (it.done_by == head or it.helpers.has(head)))
  }

  if before.terms.strikers.has(:twig) and before.mind(:twig).has_order() {
    has_picked_up = after.items.held_id(:twig) != before.items.held_id(:twig)
    expect not has_picked_up or (after.items.held(:twig)?.kind else :cake) == :cake
  }
}

// Careful orders keep the week going, and the drawn ones between them tangle it and waste obols.
test "however a week is played, the purse adds up, strikers strike, and the braid is kept" (
  seed: Seed,
  inputs: List<Input>,
  purchases: List<(Head, Ware)>,
) {
  set_time_limit(120s)
  var week = Week(seed), purse = 5, record = List<Crossing>()
  while week.coming() is not none {
    for (head, ware) in purchases {
      before = copy week
      week.buy(head, ware)
      if week != before { purse -= [5, 25, 30, 30][Int(ware)] }
    }

    var watch = Watch.in_week(week) else panic("there's a night to come")
    expect watch.shift.dog.necks.braid.crossings == record
    while not watch.shift.is_over() {
      expect watch.week_after() is none
      checked_tick(edit watch, edit purse)
      tick = watch.shift.tick
      if tick % 45 == 0 { Player.careful.decide(edit watch) }
      if tick % 170 == 0 and not inputs.is_empty() {
        checked_input(edit watch, edit purse, inputs[tick / 170 % inputs.size])
      }
    }

    record = watch.shift.dog.necks.braid.crossings
    week = watch.week_after() else panic("the bell has gone")
    expect week.purse() == purse
  }
}

test "whoever strikes and however little is in the purse, careless orders keep those rules too" (
  night: Night,
  seed: u8,
  strikers: List<Head>,
  inputs: List<Input>,
) {
  set_time_limit(120s)
  var purse = 0
  var watch = Watch {
    shift: Shift { ..Shift(night, seed), terms: Terms { opening_purse: 0, strikers } },
  }

  while not watch.shift.is_over() {
    tick = watch.shift.tick
    if tick % 25 == 0 and not inputs.is_empty() {
      checked_input(edit watch, edit purse, inputs[tick / 25 % inputs.size])
    }

    checked_tick(edit watch, edit purse)
  }
}

fn coming_night(saved: Str) -> Watch {
  Watch.in_week(json.decode<Week>(saved)) else panic("there's a night to come")
}

fn second_night(obols: Int, strikers: List<Head>) -> Watch {
  coming_night(
    week_json([obols], unbraided: 5, neglected: [], moods: [82, 55, 40], strikers: strikers)
  )
}

// While there's a strike, this player saves up for peace and spends nothing on Unbraid.
fn work_until(edit watch: Watch, is_done: fn(Shift) -> Bool) {
  while not is_done(watch.shift) and not watch.shift.is_over() {
    watch.advance()
    if watch.shift.tick % 45 != 0 { continue }
    if watch.shift.terms.strikers.is_empty() {
      Player.careful.decide(edit watch)
    } else {
      Player.careful.give_an_order(edit watch)
    }
  }

  expect is_done(watch.shift)
}

test "the week keeps each peace that the stall's purse covers, and the bell charges for the rest" {
  (obols, kept) = each((0, 0), (19, 0), (24, 0), (25, 1), (49, 1), (50, 2))
  heads = [Head.doze, :gobble][..if obols < 25 { 1 } else { 2 }]
  var watch = second_night(obols, heads)
  var at_stall = copy watch.week else panic("it's a week's night")
  for head in heads {
    work_until(edit watch, it => (it.purse() else 0) >= 25)
    watch.make_peace(head)
  }

  for head in heads[..kept] { at_stall.buy(head, :peace) }
  expect watch.week == at_stall and watch.shift.terms.strikers.is_empty()
  expect at_stall.purse() == obols - 25 * kept and at_stall.strikers == heads[kept..]

  work_until(edit watch, it => it.is_over())
  earned = watch.shift.tally.all_done() - watch.shift.unbraided
  expect watch.week_after()?.purse() == obols + earned - 25 * heads.size
}

type Obols = Int where 0 <= it <= 80
type Ticks = Int where 0 <= it <= 2400

test "however often a night is given up, each strike that's over has cost 25, and no other has" (
  obols: Obols,
  strikers: List<Head>,
  tries: [[(Ticks, Head); 2]; 2],
) {
  set_time_limit(120s)
  var watch = second_night(obols, strikers)
  for offerings in tries {
    for (ticks, head) in offerings {
      end = watch.shift.tick + ticks
      work_until(edit watch, it => it.tick == end)
      watch.make_peace(head)
    }

    week = json.decode<Week>(json.encode(watch.week))
    over = Head.all.count(head => strikers.has(head) and not week.strikers.has(head))
    expect week.purse() == obols - 25 * over and week.purse() >= 0
    watch = Watch.in_week(week) else panic("there's a night to come")
  }
}

// A crossing that went on or off the record.
data Change { crossing: Crossing, tick: Int }

fn changes_between(before: [Crossing], after: [Crossing], tick: Int) -> List<Change> {
  var kept = 0
  while kept < min(before.size, after.size) and before[kept] == after[kept] { kept += 1 }
  (before[kept..] + after[kept..]).map(crossing => Change { crossing, tick })
}

fn forget_if_retargeted(edit changes: List<Change>, before: Shift, after: Shift) {
  changes.retain(change => {
    [change.crossing.over, change.crossing.under].all(head => {
      before.mind(head).job?.target == after.mind(head).job?.target
    })
  })
}

// Works a shift to its bell, and asks `decide` after each tick. While two heads keep their targets,
// their crossings may change twice in a second, and four times in six, whichever of them is on top.
fn expect_no_flicker(take watch: Watch, decide: fn(edit Watch)) {
  var changes = List<Change>()
  while not watch.shift.is_over() {
    before = copy watch.shift
    watch.advance()
    after = copy watch.shift
    forget_if_retargeted(edit changes, before, after)
    (was, now) = (before.dog.necks.braid.crossings, after.dog.necks.braid.crossings)
    for change in changes_between(was, now, after.tick) {
      changes.push(change)
      pair = [change.crossing.over, change.crossing.under]
      theirs = changes.filter(it => pair.has(it.crossing.over) and pair.has(it.crossing.under))
      for (ticks, most) in [(60, 2), (360, 4)] {
        recent = theirs.filter(it => it.tick >= after.tick - ticks)
        expect recent[min(most, recent.size)..] == []
      }
    }

    if before.is_unbraiding { changes.clear() }
    decide(edit watch)
    forget_if_retargeted(edit changes, after, watch.shift)
  }
}

test "no crossing flickers on the first night of these weeks, if it's left alone" {
  expect_no_flicker(coming_night(week_json([], seed: each(69, 199))), (edit watch) => {})
}

test "nor does any on the dog beside the menu, as the page opens" {
  expect_no_flicker(Watch(:first, 1), (edit watch) => {})
}

test "whatever the seed, no crossing flickers, left alone or at an order a second" (
  seed: ShiftSeed,
) {
  set_time_limit(120s)
  for night in Night.all {
    expect_no_flicker(Watch(night, seed), (edit watch) => {})
    expect_no_flicker(Watch(night, seed), (edit watch) => {
      if watch.shift.tick % 60 == 0 { Player.blind.decide(edit watch) }
    })
  }
}

test "nor does one flicker wherever the heads are sent" (
  night: Night,
  seed: ShiftSeed,
  orders: List<(Head, Across, Down)>,
) {
  set_time_limit(120s)
  expect_no_flicker(Watch(night, seed), (edit watch) => {
    tick = watch.shift.tick
    if tick % 50 != 0 or orders.is_empty() { return }
    (head, x, y) = orders[tick / 50 % orders.size]
    give(edit watch, :point(head, x, y))
  })
}

test "most shifts that are played at an order a second get tangled enough to unbraid" {
  set_time_limit(120s)
  for night in Night.all {
    var tangled = 0
    for seed in 0..10 {
      var watch = Watch(night, seed)
      while not watch.shift.is_over() and watch.shift.unbraided < 4 {
        watch.advance()
        if watch.shift.tick % 60 == 0 { Player.blind.decide(edit watch) }
      }

      if watch.shift.unbraided >= 4 { tangled += 1 }
    }

    expect tangled > 5
  }
}
