import ./rules/bank
import ./rules/commands
import ./rules/fixtures { quiet_shift, run_until }
import ./rules/items { Item, ItemKind }
import ./rules/vector { Vector }
import ./rules/walkers { Walker }

test "the words follow a skull from the throw to a forgetful head" {
  var shift = quiet_shift()
  expect advice(shift).starts_with("All is quiet")
  position = Vector { x: 700.0, y: 550.0 }
  shift.items.add(Item { kind: :skull, thrown_from: bank.ferry, position })
  expect advice(shift).starts_with("Charon wants that back.")
  expect shift.order(:doze, :item(0))
  expect status(shift, :doze) == "Sent to the skull"
  run_until(edit shift, it => it.items.held(:doze) is not none)
  expect status(shift, :doze) == "Taking the skull back"

  expect shift.order(:doze, :pat)
  run_until(edit shift, it => it.mind(:doze).is_idle())
  expect advice(shift) == "Doze still has the skull. Send him to the ferry with it."
}

test "the advice puts Heracles before a sneak, a sneak before a throw, and a throw before a shade" {
  var shift = quiet_shift()
  shift.items.add(Item { kind: :cake, thrown_from: bank.ferry, position: bank.dish })
  expect advice(shift).starts_with("All is quiet")
  shift.walkers[0] = Walker(:shade, bank.jetty, [bank.gate])
  expect advice(shift).starts_with("Drag a head to a shade")
  shift.items.add(Item { kind: :skull, thrown_from: bank.ferry, position: bank.jetty })
  expect advice(shift).starts_with("Charon wants that back.")
  shift.walkers[1] = Walker(:robber, bank.jetty, [bank.gate])
  expect advice(shift).starts_with("A sneak!")
  shift.walkers[2] = Walker(:heracles, bank.jetty, [bank.gate])
  expect advice(shift).starts_with("Heracles stops for nobody.")
}

test "a cake in the mouth isn't a throw to take back, and Charon pays nothing for it" {
  var shift = quiet_shift(purse: 5)
  shift.items.add(Item { kind: :cake, thrown_from: bank.ferry, position: bank.dish })
  expect shift.order(:gobble, :item(0))
  run_until(edit shift, it => it.items.held(:gobble) is not none)
  expect status(shift, :gobble) == "Eating the honey cake"
  expect commands.target_for(shift, :gobble, :fetch) is none

  var with_skull = copy shift
  with_skull.items.add(Item { kind: :skull, thrown_from: bank.ferry, position: bank.jetty })
  expect commands.target_for(with_skull, :gobble, :fetch) == Target.item(1)

  expect shift.order(:gobble, :ferry) and status(shift, :gobble) == "Sent to the ferry"
  run_until(edit shift, it => not it.mind(:gobble).has_order())
  expect shift.news.any(news => news.event == :eaten and news.position == bank.ferry)
  expect shift.items.by_id.size == 0
  expect shift.tally.all_due() == 0 and shift.purse() == 5
}

test "the advice names a head that's sulking" {
  var shift = quiet_shift()
  expect shift.order(:gobble, :pat) and shift.order(:twig, :pat)
  run_until(edit shift, it => it.tick == 28 * 60)
  expect advice(shift).starts_with("Doze is sulking")
}

test "Gobble isn't said to beg Charon while he waits under a falling cake" {
  var shift = quiet_shift()
  run_until(edit shift, it => status(it, :gobble) == "Licking the dish")
  shift.items.add(Item { kind: :cake, thrown_from: Vector {}, position: bank.dish })
  shift.advance()
  expect status(shift, :gobble) == "Craving the honey cake"
}

test "a head who barks at Heracles is said to need help, for just as long as he's the only one" {
  var shift = quiet_shift(night: :heroes)
  shift.walkers[0] = Walker(:heracles, Vector { x: 400.0, y: 400.0 }, [bank.gate])
  shift.walkers[1] = Walker(:robber, Vector { x: 400.0, y: 300.0 }, [bank.gate])
  expect shift.order(:doze, :walker(0)) and shift.order(:gobble, :walker(1))
  run_until(edit shift, it => it.minds.count(mind => mind.activity == :barking) == 2)
  expect status(shift, :gobble) == "Barking at a tomb robber"
  expect status(shift, :doze) == "Barking at Heracles, and needs help"

  expect shift.order(:twig, :walker(0))
  expect status(shift, :doze) == "Barking at Heracles, and needs help"
  run_until(edit shift, it => it.mind(:twig).activity == :barking)
  expect [status(shift, :twig), status(shift, :doze)]
    == ["Barking at Heracles", "Barking at Heracles"]

  expect shift.order(:doze, :pat)
  expect status(shift, :twig) == "Barking at Heracles, and needs help"
}

// A shift in which the only thing to do is this head's trade.
fn with_work_for(head: Head, strikers: List<Head> = [], purse: Int? = none) -> Shift {
  var shift = quiet_shift(purse: purse, strikers: strikers)
  match head {
    :gobble => shift.walkers[0] = Walker(:shade, bank.jetty, [bank.gate])
    :twig => shift.items.add(Item { kind: :skull, thrown_from: bank.ferry, position: bank.jetty })
    :doze => shift.walkers[0] = Walker(:robber, bank.jetty, [bank.gate])
  }

  shift
}

test "the advice recommends a head for his trade, unless he's on strike" (strikers: List<Head>) {
  for head in Head.all {
    said = advice(with_work_for(head, strikers: strikers))
    expect said.contains(head.title) == not strikers.has(head)
  }
}

test "the advice explains a refusal for two seconds" {
  var shift = with_work_for(:doze, strikers: [:doze])
  expect not shift.order(:doze, :walker(0))
  expect advice(shift) == "Doze is on strike, and won’t bark."
  run_until(edit shift, it => it.tick == 120)
  expect advice(shift) == "A sneak! Send Gobble or Twig to bark."
}

test "once peace is made, the advice forgets that head's refusal and recommends him again" {
  head = each(Head.gobble, Head.twig, Head.doze)
  var shift = with_work_for(head, strikers: [head], purse: 25)
  expect not shift.order(head, if head == :twig { :item(0) } else { :walker(0) })
  expect advice(shift).contains("on strike") and shift.make_peace(head)
  expect advice(shift) == advice(with_work_for(head))
}

test "the advice doesn't urge an Unbraid that the purse can't pay for" {
  var shift = quiet_shift(purse: 1)
  for head in [Head.gobble, :twig, :gobble, :twig] { shift.dog.necks.swing(head, 400, true) }
  expect advice(shift) == "The braid has eaten up their necks. Unbraid them!"
  shift.terms.opening_purse = 0
  expect advice(shift) == "The braid has eaten up their necks. Earn an obol for Unbraid."
}

test "left alone, Twig fetches sticks, and the advice never says that he still has one" {
  var shift = Shift(:first, 345)
  while not shift.is_over() {
    shift.advance()
    expect not advice(shift).contains("Twig still has")
  }

  expect shift.tally.done_by(:twig) > 0
}

test "the advice says that Gobble still has a stick, if he's called off and goes idle with it" {
  var shift = quiet_shift()
  shift.items.add(Item { kind: :stick, thrown_from: bank.ferry, position: bank.dish })
  expect shift.order(:gobble, :item(0)) and shift.order(:twig, :spot(300, 370))
  run_until(edit shift, it => it.items.held(:gobble) is not none)
  expect shift.order(:gobble, :pat)
  run_until(edit shift, it => it.mind(:gobble).is_idle())
  expect advice(shift) == "Gobble still has the stick. Send him to the ferry with it."
}

test "whoever holds whatever, the advice asks for it back only if he won't take it by himself" (
  head: Head,
  kind: ItemKind,
  is_patted: Bool,
) {
  var shift = quiet_shift()
  shift.items.add(Item { kind, thrown_from: bank.ferry, position: bank.post, flight_left: 0 })
  expect shift.items.pick_up(head, 0)
  if is_patted { expect shift.order(head, :pat) }
  var is_asked_for = false, sets_off = false
  while shift.items.held(head) is not none and shift.tick < 300 {
    if advice(shift).starts_with("{head.title} still has") { is_asked_for = true }
    shift.advance()
    if shift.mind(head).job?.target == Target.ferry { sets_off = true }
  }

  expect is_asked_for == (kind != :cake and not sets_off)
}
