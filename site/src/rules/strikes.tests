// What a striker refuses, and what he still does.
import ./bank
import ./cravings { Target }
import ./fixtures {
  count_doing, entries, events, gains, helped, orders, quiet_shift, run, run_until, send_in, throw,
  twist,
}
import ./items { ItemKind }
import ./walkers { Role, Walker }

test "a striker refuses just his own trade" {
  for striker in Head.all {
    var shift = quiet_shift(purse: 5, strikers: [striker])
    for id, role in [Role.shade, :impostor, :robber, :orpheus] { send_in(edit shift, id, role) }
    for kind in [ItemKind.stick, :skull, :cake] { throw(edit shift, kind, 500.0, 300.0) }
    all = [
      Target.walker(0), :walker(1), :walker(2), :walker(3), :item(0), :item(1), :item(2), :ferry,
      :dish, :cushion, :pat, :spot(1, 1),
    ]
    own_trade = all[[0, 4, 2][Int(striker)]..][..2]
    for head in Head.all {
      var refused = List<Target>()
      for target in all {
        if not shift.order(head, target) { refused.push(target) }
      }

      expect if head == striker { refused == own_trade } else { refused.is_empty() }
    }
  }
}

test "a refusal is news, once however often he's asked, and neither wakes him nor stops an unbraiding" {
  var shift = quiet_shift(purse: 5, strikers: [:doze])
  run_until(edit shift, it => it.mind(:doze).activity == :napping)
  send_in(edit shift, 0, :robber)
  before = copy shift
  for _ in 0..2 { expect not shift.order(:doze, :walker(0)) }
  expect events(shift) == [:refused(:doze)] and shift.minds == before.minds
  run(edit shift, 1)
  expect shift.mind(:doze).activity == :napping

  var tangled = quiet_shift(purse: 5, strikers: [:doze])
  twist(edit tangled, 2)
  send_in(edit tangled, 0, :robber)
  tangled.start_unbraiding()
  expect not tangled.order(:doze, :walker(0)) and tangled.is_unbraiding
}

test "a striking Doze's order to an impostor ends without thanks if he's unmasked first" {
  is_still_waking = each(false, true)
  var shift = quiet_shift(purse: 5, strikers: [:doze])
  run_until(edit shift, it => it.mind(:doze).activity == :napping)
  shift.walkers[0] = Walker(:impostor, shift.dog.position(:gobble), [bank.gate])
  shift.walkers[0].effort_left = if is_still_waking { 4 } else { 130 }
  expect shift.order(:gobble, :walker(0)) and shift.order(:doze, :walker(0))
  run_until(edit shift, it => it.tally.done(:sniff) == 1)
  expect shift.mind(:doze).has_order() == shift.mind(:doze).is_waking()
  expect shift.mind(:doze).is_waking() == is_still_waking
  for _ in 0..120 {
    shift.advance()
    expect shift.mind(:doze).activity != :barking
  }

  expect orders(shift) == [false, false, false] and gains(shift) == [8, 0, 0]
  expect helped(shift) == [0, 0, 0] and shift.walkers[0].effort_left == 150
}

test "a striking Doze who has sniffed an impostor is thanked as a helper when he's unmasked" {
  var shift = quiet_shift(purse: 5, strikers: [:doze])
  send_in(edit shift, 0, :impostor)
  expect shift.order(:gobble, :walker(0)) and shift.order(:doze, :walker(0))
  run_until(edit shift, it => count_doing(it, :sniffing) == 2)
  shift.walkers[0].effort_left = 2
  shift.advance()
  expect gains(shift) == [8, 0, 8] and helped(shift) == [0, 0, 1]
}

test "on strike, Doze still naps to the lullaby, and can't be told to bark at Orpheus" {
  var shift = quiet_shift(purse: 5, strikers: [:doze])
  send_in(edit shift, 0, :orpheus)
  run_until(edit shift, it => it.mind(:doze).activity == :napping)
  expect shift.mind(:doze).job?.target == Target.walker(0) and not shift.order(:doze, :walker(0))
  run(edit shift, 15)
  expect entries(shift) == [(:bark, none)]
}

test "on strike, Twig still fetches a stick by himself, and is paid for it" {
  var shift = quiet_shift(purse: 5, strikers: [:twig])
  throw(edit shift, :stick, 500.0, 300.0)
  throw(edit shift, :skull, 500.0, 400.0)
  run_until(edit shift, it => it.tally.all_done() == 1)
  expect entries(shift) == [(:fetch, :twig)] and shift.purse() == 6
  expect shift.order(:gobble, :item(1))
  run(edit shift, 10)
  expect entries(shift) == [(:fetch, :twig), (:fetch, :gobble)]
}
