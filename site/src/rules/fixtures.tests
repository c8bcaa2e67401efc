// What the tests share for setting up a shift and running it.
import ./bank
import ./heads { Head }
import ./items { Item, ItemKind }
import ./nights { Night }
import ./shift { Shift }
import ./terms { Lesson, Terms }
import ./vector { Vector }
import ./walkers { Role, Walker }

// A shift with no timetable, so that only what a test puts on the bank is there.
pub fn quiet_shift(
  night: Night = :first,
  purse: Int? = none,
  strikers: List<Head> = [],
  lessons: List<Lesson> = [],
) -> Shift {
  Shift { night, timetable: [], terms: Terms { opening_purse: purse, strikers, lessons } }
}

pub fn throw(edit shift: Shift, kind: ItemKind, x: F64, y: F64) {
  shift.items.add(Item { kind, thrown_from: bank.ferry, position: Vector { x, y } })
}

pub fn send_in(edit shift: Shift, id: Int, role: Role) {
  shift.walkers[id] = Walker(role, Vector { x: 400.0, y: 400.0 }, [bank.gate])
}

pub fn run(edit shift: Shift, seconds: Int) {
  for _ in 0..seconds * 60 { shift.advance() }
}

// Fails the test if the bell comes first.
pub fn run_until(edit shift: Shift, is_done: fn(Shift) -> Bool) {
  while not is_done(shift) and not shift.is_over() { shift.advance() }
  expect is_done(shift)
}
