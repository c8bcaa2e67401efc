// A night's wages, and what Unbraid takes of them.
import ./bank
import ./fixtures { events, helped, quiet_shift, run, run_until, send_in, twist }
import ./heads { Head }
import ./walkers { Walker }

test "a duty pays an obol as it's done, however many heads did it, and a missed one costs nothing" {
  var shift = quiet_shift(purse: 5)
  send_in(edit shift, 0, :shade)
  send_in(edit shift, 1, :robber)
  for head in [Head.gobble, :twig] { expect shift.order(head, :walker(0)) }
  run_until(edit shift, it => it.purse() != 5)
  expect shift.purse() == 6 and events(shift).has(:done(:sniff)) and helped(shift).sum() == 1
  run(edit shift, 15)
  expect shift.purse() == 6 and shift.tally.all_due() == 2
}

test "Unbraid takes out as many crossings as there are obols, and can't start without one" {
  var shift = quiet_shift(purse: 2)
  twist(edit shift, 5)
  record = copy shift.dog.necks.braid.crossings
  shift.start_unbraiding()
  expect shift.purse() == 2
  run_until(edit shift, it => it.dog.necks.braid.crossings.size == 4)
  expect shift.purse() == 1 and shift.is_unbraiding
  run_until(edit shift, it => not it.is_unbraiding)
  expect shift.dog.necks.braid.crossings == record[..3] and shift.purse() == 0

  shift.walkers[0] = Walker(:shade, shift.dog.position(:gobble), [bank.gate])
  expect shift.order(:gobble, :walker(0)) and shift.order(:twig, :pat) and shift.order(:doze, :pat)
  before = copy shift
  shift.start_unbraiding()
  expect not shift.is_unbraiding and shift.minds == before.minds

  run_until(edit shift, it => it.tally.all_done() == 1)
  expect shift.dog.necks.braid.crossings == record[..3]
  shift.start_unbraiding()
  run_until(edit shift, it => not it.is_unbraiding)
  expect shift.dog.necks.braid.crossings == record[..2] and shift.purse() == 0
}

test "a crossing that a head takes out by going back is free" {
  var shift = quiet_shift(purse: 1)
  expect shift.order(:gobble, :spot(400, 480))
  run_until(edit shift, it => not it.dog.necks.braid.crossings.is_empty())
  expect shift.order(:gobble, :dish)
  run_until(edit shift, it => it.dog.necks.braid.crossings.is_empty())
  expect shift.purse() == 1
}

test "in a single shift, Unbraid is free" {
  var shift = quiet_shift()
  twist(edit shift, 6)
  shift.start_unbraiding()
  run_until(edit shift, it => not it.is_unbraiding)
  expect shift.dog.necks.braid.crossings.is_empty() and shift.purse() is none
}
