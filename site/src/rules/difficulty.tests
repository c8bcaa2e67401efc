// How hard the game is, measured against the scripted players.
import ./fixtures { ShiftSeed }
import ./nights { Night }
import ./players { Player, shop_with_care }
import ./shift { Shift }
import ./watch { Watch }
import ./week { Seed, Week }

// The steady player's score, at an order every `pace` ticks. 75 is a second and a quarter.
fn play_well(night: Night, seed: Int, pace: Int = 75, uses_unbraid: Bool = true) -> Int {
  var watch = Watch(night, seed)
  while not watch.shift.is_over() {
    watch.advance()
    if watch.shift.tick % pace != 0 { continue }
    if uses_unbraid {
      Player.steady.decide(edit watch)
    } else {
      Player.steady.give_an_order(edit watch)
    }
  }

  watch.shift.tally.percent()
}

fn leave_alone(night: Night, seed: Int) -> Int {
  var shift = Shift(night, seed)
  while not shift.is_over() { shift.advance() }
  shift.tally.percent()
}

// The steady player falls short on about three Nights of Heroes in ten. A win at any pace shows
// that a night can be won, and the fastest here is an order every three quarters of a second.
fn can_be_won(night: Night, seed: ShiftSeed) -> Bool {
  [75, 70, 60, 45].any(pace => play_well(night, seed, pace: pace) >= 90)
}

test "whatever the seed, every night can be won, and none wins itself" (
  night: Night,
  seed: ShiftSeed,
) {
  set_time_limit(120s)
  expect can_be_won(night, seed)
  expect leave_alone(night, seed) < 20
}

test "the nights on which the steady player did worst, of 10,000 each, can be won" {
  expect can_be_won(:first, 59_849) and can_be_won(:plague, 753_884) and can_be_won(:heroes, 35_114)
  expect can_be_won(:heroes, 396_207)
}

fn average_score(play: fn(Int) -> Int) -> Int { List.filled_by(20, seed => play(seed)).sum() / 20 }

test "the steady player usually wins, and each night is harder than the last" {
  set_time_limit(120s)
  for night in Night.all {
    expect play_well(night, 0) >= 90 and leave_alone(night, 0) < 20
  }

  scores = Night.all.map(night => average_score(seed => play_well(night, seed)))
  expect scores[0] > scores[1] > scores[2] >= 90
}

test "on the hardest night, it pays to unbraid" {
  set_time_limit(120s)

  // It doesn't on every night, so no one seed can show it.
  gains = List.filled_by(
    20,
    seed => play_well(:heroes, seed) - play_well(:heroes, seed, uses_unbraid: false),
  )
  expect gains.count(gain => gain > 0) > gains.count(gain => gain < 0)
  expect average_score(seed => play_well(:heroes, seed))
    > average_score(seed => play_well(:heroes, seed, uses_unbraid: false))
}

// Works a week to its end. The player decides once a second, and `shop` is asked at each stall.
fn work_week(seed: Seed, shop: fn(edit Week), player: Player) -> Week {
  var week = Week(seed)
  loop {
    shop(edit week)
    var watch = Watch.in_week(week) else return week
    while not watch.shift.is_over() {
      watch.advance()
      if watch.shift.tick % 60 == 0 { player.decide(edit watch) }
    }

    week = watch.week_after() else panic("the bell has gone")
  }
}

fn weeks_finished(weeks: Int, shop: fn(edit Week), player: Player) -> Int {
  List.filled_by(weeks, seed => work_week(seed, shop, player)).count(it => it.nights_passed() == 5)
}

test "a careful player at an order a second usually finishes the week, and a blind one doesn't" {
  set_time_limit(120s)
  expect weeks_finished(10, shop_with_care, :careful) >= 8
  expect weeks_finished(10, (edit week) => {}, :blind) == 0
}
