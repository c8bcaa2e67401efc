import ./rules/bank
import ./rules/items { Item }
import ./rules/vector { Vector }

fn run_until(edit shift: Shift, is_done: fn(Shift) -> Bool) {
  while not is_done(shift) and not shift.is_over() { shift.advance() }
}

test "the words follow a skull from the throw to a forgetful head" {
  var shift = Shift { night: :first, timetable: [] }
  expect advice(shift).starts_with("All is quiet")
  position = Vector { x: 700.0, y: 550.0 }
  shift.items.add(Item { kind: :skull, thrown_from: bank.ferry, position })
  expect advice(shift).starts_with("Charon wants that back.")
  expect shift.order(:doze, :item(0))
  expect status(shift, :doze) == "Sent to the skull"
  run_until(edit shift, it => it.items.held(:doze) is not none)
  expect status(shift, :doze) == "Taking the skull back"

  expect shift.order(:doze, :pat)
  run_until(edit shift, it => it.mind(:doze).is_idle())
  expect advice(shift) == "Doze still has the skull. Send him to the ferry with it."
}

test "the advice names a head that's sulking" {
  var shift = Shift { night: :first, timetable: [] }
  expect shift.order(:gobble, :pat) and shift.order(:twig, :pat)
  run_until(edit shift, it => it.tick == 28 * 60)
  expect advice(shift).starts_with("Doze is sulking")
}

test "Gobble isn't said to beg Charon while he waits under a falling cake" {
  var shift = Shift { night: :first, timetable: [] }
  run_until(edit shift, it => status(it, :gobble) == "Licking the dish")
  shift.items.add(Item { kind: :cake, thrown_from: Vector {}, position: bank.dish })
  shift.advance()
  expect status(shift, :gobble) == "Craving the honey cake"
}
