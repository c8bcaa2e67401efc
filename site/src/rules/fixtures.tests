// What the tests share for setting up a shift or a week, and running it.
import json { Json }
import ./bank
import ./braid { Crossing }
import ./heads { Head }
import ./items { Item, ItemKind }
import ./nights { Night }
import ./shift { Shift }
import ./terms { Lesson, Terms }
import ./vector { Vector }
import ./walkers { Role, Walker }

// A point that's anywhere on the bank.
pub type Across = Int where 0 <= it <= 960
pub type Down = Int where 0 <= it <= 720

// These are the seeds that the page draws from.
pub type ShiftSeed = Int where 0 <= it < 1_000_000

// A shift with no timetable, so that only what a test puts on the bank is there.
pub fn quiet_shift(
  night: Night = :first,
  purse: Int? = none,
  strikers: List<Head> = [],
  lessons: List<Lesson> = [],
) -> Shift {
  Shift { night, timetable: [], terms: Terms { opening_purse: purse, strikers, lessons } }
}

pub fn throw(edit shift: Shift, kind: ItemKind, x: F64, y: F64) {
  shift.items.add(Item { kind, thrown_from: bank.ferry, position: Vector { x, y } })
}

pub fn send_in(edit shift: Shift, id: Int, role: Role) {
  shift.walkers[id] = Walker(role, Vector { x: 400.0, y: 400.0 }, [bank.gate])
}

pub fn run(edit shift: Shift, seconds: Int) {
  for _ in 0..seconds * 60 { shift.advance() }
}

// Fails the test if the bell comes first.
pub fn run_until(edit shift: Shift, is_done: fn(Shift) -> Bool) {
  while not is_done(shift) and not shift.is_over() { shift.advance() }
  expect is_done(shift)
}

// These don't use Week, so that a test can write one that breaks its rules.
data SavedNight { score: Int, done: Int, unbraided: Int, neglected: List<Head> }
SavedNight is Json

data SavedWeek {
  seed: Int,
  worked: List<SavedNight>,
  spent_at_stall: Int,
  moods: [Int; 3],
  strikers: List<Head>,
  lessons: List<Lesson>,
  braid: List<Crossing>,
}

SavedWeek is Json

// A week as the browser keeps it. `done` has the duties done on each night so far, and those nights
// all have the same `score`, `unbraided` and `neglected`.
pub fn week_json(
  done: [Int],
  score: Int = 100,
  unbraided: Int = 0,
  neglected: List<Head> = [:twig],
  seed: Int = 1,
  spent: Int = 0,
  moods: [Int; 3] = [70, 70, 70],
  strikers: List<Head> = [],
  lessons: List<Lesson> = [],
  braid: [(Head, Head)] = [],
) -> Text {
  json.encode(SavedWeek {
    seed,
    worked: done.map(count => SavedNight { score, done: count, unbraided, neglected }),
    spent_at_stall: spent,
    moods,
    strikers,
    lessons,
    braid: braid.map(((over, under)) => Crossing { over, under }),
  })
}

test "week_json writes a week letter for letter as players' browsers have it" {
  expect week_json([], seed: 69)
    == `{"seed":69,"worked":[],"spent_at_stall":0,"moods":[70,70,70],"strikers":[],"lessons":[],"braid":[]}`
  lessons = [Lesson { head: :twig, duty: :bark }].list()
  expect week_json(
    [24],
    neglected: [:doze],
    moods: [100, 70, 40],
    strikers: [:doze],
    lessons: lessons,
  )
    == `{"seed":1,"worked":[{"score":100,"done":24,"unbraided":0,"neglected":["doze"]}],"spent_at_stall":0,"moods":[100,70,40],"strikers":["doze"],"lessons":[{"head":"twig","duty":"bark"}],"braid":[]}`
}

// A braid for week_json, in which Gobble and Twig have taken turns to climb over each other.
pub fn twisted(crossings: Int) -> List<(Head, Head)> {
  List.filled_by(crossings, i => if i % 2 == 0 {
    (Head.gobble, Head.twig)
  } else {
    (:twig, :gobble)
  })
}
