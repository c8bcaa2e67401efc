// Whole shifts, watched for a crossing that flickers. dog.tests times the settling itself.
import ./braid { Crossing }
import ./fixtures { Across, Down, ShiftSeed, coming_night, week_json }
import ./nights { Night }
import ./players { Player, give }
import ./shift { Shift }
import ./watch { Watch }

// A crossing that went on or off the record.
data Change { crossing: Crossing, tick: Int }

fn changes_between(before: [Crossing], after: [Crossing], tick: Int) -> List<Change> {
  var kept = 0
  while kept < min(before.size, after.size) and before[kept] == after[kept] { kept += 1 }
  (before[kept..] + after[kept..]).map(crossing => Change { crossing, tick })
}

fn forget_if_retargeted(edit changes: List<Change>, before: Shift, after: Shift) {
  changes.retain(change => {
    [change.crossing.over, change.crossing.under].all(head => {
      before.mind(head).job?.target == after.mind(head).job?.target
    })
  })
}

// Works a shift to its bell, and asks `decide` after each tick. While two heads keep their targets,
// their crossings may change twice in a second, and four times in six, whichever of them is on top.
fn expect_no_flicker(take watch: Watch, decide: fn(edit Watch)) {
  var changes = List<Change>()
  while not watch.shift.is_over() {
    before = copy watch.shift
    watch.advance()
    after = copy watch.shift
    forget_if_retargeted(edit changes, before, after)
    (was, now) = (before.dog.necks.braid.crossings, after.dog.necks.braid.crossings)
    for change in changes_between(was, now, after.tick) {
      changes.push(change)
      pair = [change.crossing.over, change.crossing.under]
      theirs = changes.filter(it => pair.has(it.crossing.over) and pair.has(it.crossing.under))
      for (ticks, most) in [(60, 2), (360, 4)] {
        recent = theirs.filter(it => it.tick >= after.tick - ticks)
        expect recent[min(most, recent.size)..] == []
      }
    }

    if before.is_unbraiding { changes.clear() }
    decide(edit watch)
    forget_if_retargeted(edit changes, after, watch.shift)
  }
}

test "no crossing flickers on the first night of weeks 69 and 199, if it's left alone" {
  expect_no_flicker(coming_night(week_json([], seed: each(69, 199))), (edit watch) => {})
}

test "no crossing flickers on the dog beside the menu, as the page opens" {
  expect_no_flicker(Watch(:first, 1), (edit watch) => {})
}

test "whatever the seed, no crossing flickers, left alone or at an order a second" (
  seed: ShiftSeed,
) {
  set_time_limit(120s)
  for night in Night.all {
    expect_no_flicker(Watch(night, seed), (edit watch) => {})
    expect_no_flicker(Watch(night, seed), (edit watch) => {
      if watch.shift.tick % 60 == 0 { Player.blind.decide(edit watch) }
    })
  }
}

test "no crossing flickers, wherever the heads are sent" (
  night: Night,
  seed: ShiftSeed,
  orders: List<(Head, Across, Down)>,
) {
  set_time_limit(120s)
  expect_no_flicker(Watch(night, seed), (edit watch) => {
    tick = watch.shift.tick
    if tick % 50 != 0 or orders.is_empty() { return }
    (head, x, y) = orders[tick / 50 % orders.size]
    give(edit watch, :point(head, x, y))
  })
}

// Necks that never crossed wouldn't flicker either.
test "most shifts that are played at an order a second get tangled enough to unbraid" {
  set_time_limit(120s)
  for night in Night.all {
    var tangled = 0
    for seed in 0..10 {
      var watch = Watch(night, seed)
      while not watch.shift.is_over() and watch.shift.unbraided < 4 {
        watch.advance()
        if watch.shift.tick % 60 == 0 { Player.blind.decide(edit watch) }
      }

      if watch.shift.unbraided >= 4 { tangled += 1 }
    }

    expect tangled > 5
  }
}
