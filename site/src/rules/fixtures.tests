// What the tests share for setting up a shift or a week, running it, and reading what happened.
import json { Json }
import ./bank
import ./braid { Crossing }
import ./heads { Head }
import ./items { Item, ItemKind }
import ./mind { Activity }
import ./nights { Night }
import ./shift { Event, Shift }
import ./tally { Duty }
import ./terms { Lesson, Terms }
import ./vector { Vector }
import ./walkers { Role, Walker }
import ./watch { Watch }
import ./week { Week }

// A point that's anywhere on the bank.
pub type Across = Int where 0 <= it <= 960
pub type Down = Int where 0 <= it <= 720

// These are the seeds that the page draws from.
pub type ShiftSeed = Int where 0 <= it < 1_000_000

// A shift with no timetable, so that only what a test puts on the bank is there.
pub fn quiet_shift(
  night: Night = :first,
  purse: Int? = none,
  strikers: List<Head> = [],
  lessons: List<Lesson> = [],
) -> Shift {
  Shift { night, timetable: [], terms: Terms { opening_purse: purse, strikers, lessons } }
}

pub fn throw(edit shift: Shift, kind: ItemKind, x: F64, y: F64) {
  shift.items.add(Item { kind, thrown_from: bank.ferry, position: Vector { x, y } })
}

pub fn send_in(edit shift: Shift, id: Int, role: Role) {
  shift.walkers[id] = Walker(role, Vector { x: 400.0, y: 400.0 }, [bank.gate])
}

// Twig and Gobble take turns to climb over each other.
pub fn twist(edit shift: Shift, crossings: Int) {
  for i in 0..crossings {
    shift.dog.necks.swing(if i % 2 == 0 { :gobble } else { :twig }, 400, true)
  }

  expect shift.dog.necks.braid.crossings.size == crossings
}

pub fn run(edit shift: Shift, seconds: Int) {
  for _ in 0..seconds * 60 { shift.advance() }
}

// Fails the test if the bell comes first.
pub fn run_until(edit shift: Shift, is_done: fn(Shift) -> Bool) {
  while not is_done(shift) and not shift.is_over() { shift.advance() }
  expect is_done(shift)
}

pub fn entries(shift: Shift) -> List<(Duty, Head?)> {
  shift.tally.entries.map(entry => (entry.duty, entry.done_by))
}

pub fn events(shift: Shift) -> List<Event> { shift.news.map(news => news.event) }

pub fn moods(shift: Shift) -> List<Int> { shift.minds.map(mind => mind.mood.percent()) }

// How much each head has been cheered in all. A mood starts at 70%, and sinks by 1% in 40 ticks.
pub fn gains(shift: Shift) -> List<Int> {
  moods(shift).map(mood => mood - (2800 - shift.tick) / 40)
}

pub fn helped(shift: Shift) -> List<Int> { Head.all.map(head => shift.tally.helped_by(head)) }

pub fn orders(shift: Shift) -> List<Bool> { shift.minds.map(mind => mind.has_order()) }

pub fn count_doing(shift: Shift, activity: Activity) -> Int {
  shift.minds.count(it => it.activity == activity)
}

// How long this head takes over a new walker, once he has got to him.
pub fn ticks_sniffing(take shift: Shift, head: Head) -> Int {
  send_in(edit shift, 0, :shade)
  expect shift.order(head, :walker(0))
  run_until(edit shift, it => it.mind(head).activity == :sniffing)
  start = shift.tick
  run_until(edit shift, it => it.tally.done(:sniff) == 1)
  shift.tick - start + 1
}

pub fn ticks_barking(take shift: Shift, head: Head, role: Role) -> Int {
  send_in(edit shift, 0, role)
  expect shift.order(head, :walker(0))
  var ticks = 0
  while shift.tally.done(:bark) == 0 and not shift.is_over() {
    shift.advance()
    if shift.mind(head).activity == :barking { ticks += 1 }
  }

  ticks + 1
}

// These don't use Week, so that a test can write one that breaks its rules.
data SavedNight { score: Int, done: Int, unbraided: Int, neglected: List<Head> }
SavedNight is Json

data SavedWeek {
  seed: Int,
  worked: List<SavedNight>,
  spent_at_stall: Int,
  moods: [Int; 3],
  strikers: List<Head>,
  lessons: List<Lesson>,
  braid: List<Crossing>,
}

SavedWeek is Json

// A week as the browser keeps it. `done` has the duties done on each night so far, and those nights
// all have the same `score`, `unbraided` and `neglected`.
pub fn week_json(
  done: [Int],
  score: Int = 100,
  unbraided: Int = 0,
  neglected: List<Head> = [:twig],
  seed: Int = 1,
  spent: Int = 0,
  moods: [Int; 3] = [70, 70, 70],
  strikers: List<Head> = [],
  lessons: List<Lesson> = [],
  braid: [(Head, Head)] = [],
) -> Text {
  json.encode(SavedWeek {
    seed,
    worked: done.map(count => SavedNight { score, done: count, unbraided, neglected }),
    spent_at_stall: spent,
    moods,
    strikers,
    lessons,
    braid: braid.map(((over, under)) => Crossing { over, under }),
  })
}

test "week_json writes a week letter for letter as players' browsers have it" {
  expect week_json([], seed: 69)
    == `{"seed":69,"worked":[],"spent_at_stall":0,"moods":[70,70,70],"strikers":[],"lessons":[],"braid":[]}`
  lessons = [Lesson { head: :twig, duty: :bark }].list()
  expect week_json(
    [24],
    neglected: [:doze],
    moods: [100, 70, 40],
    strikers: [:doze],
    lessons: lessons,
  )
    == `{"seed":1,"worked":[{"score":100,"done":24,"unbraided":0,"neglected":["doze"]}],"spent_at_stall":0,"moods":[100,70,40],"strikers":["doze"],"lessons":[{"head":"twig","duty":"bark"}],"braid":[]}`
}

pub fn coming_night(saved: Str) -> Watch {
  Watch.in_week(json.decode<Week>(saved)) else panic("there's a night to come")
}

// A braid for week_json, in which Gobble and Twig have taken turns to climb over each other.
pub fn twisted(crossings: Int) -> List<(Head, Head)> {
  List.filled_by(crossings, i => if i % 2 == 0 {
    (Head.gobble, Head.twig)
  } else {
    (:twig, :gobble)
  })
}
