import ./fixtures { quiet_shift, run, run_until, send_in, throw }
import ./items { Item, ItemKind }
import ./necks { Bearing }
import ./terms { Lesson }
import ./walkers { Role }

fn entries(shift: Shift) -> List<(Duty, Head?)> {
  shift.tally.entries.map(entry => (entry.duty, entry.done_by))
}

test "with nothing on the bank, each head settles at its own place" {
  var shift = quiet_shift()
  run(edit shift, 1)
  expect Head.all.map(head => shift.mind(head).job?.target) == [:dish, :ferry, :cushion]
}

test "Twig fetches a stick unasked, but not a sandal" {
  var shift = quiet_shift()
  throw(edit shift, :stick, 500.0, 300.0)
  throw(edit shift, :sandal, 500.0, 400.0)
  run(edit shift, 20)
  expect entries(shift) == [(:fetch, :twig), (:fetch, none)]
}

test "Gobble eats a bone, unless he's told to fetch it" {
  var idle = quiet_shift()
  throw(edit idle, :bone, 500.0, 200.0)
  var told = copy idle
  expect told.order(:gobble, :item(0))
  run(edit idle, 10)
  run(edit told, 10)
  expect entries(idle) == [(:fetch, none)]
  expect entries(told) == [(:fetch, :gobble)]
}

test "an order holds against a craving, which comes back when the job is done" {
  var shift = quiet_shift()
  send_in(edit shift, 0, :shade)
  expect shift.order(:gobble, :walker(0))
  throw(edit shift, :cake, 700.0, 150.0)
  run_until(edit shift, it => it.mind(:gobble).job?.target != Target.walker(0))
  expect entries(shift) == [(:sniff, :gobble)]
  run(edit shift, 1)
  expect shift.mind(:gobble).job?.target == Target.item(0)
}

test "a shade that three heads sniff counts once, and one that none does is missed" {
  var shift = quiet_shift()
  send_in(edit shift, 0, :shade)
  send_in(edit shift, 1, :shade)
  for head in Head.all { expect shift.order(head, :walker(0)) }
  run(edit shift, 15)
  expect (shift.tally.done(:sniff), shift.tally.due(:sniff)) == (1, 2)
  expect not shift.minds.any(mind => mind.has_order())
}

test "of three heads sent for one skull, one gets it and the others give up" {
  var shift = quiet_shift()
  throw(edit shift, :skull, 600.0, 200.0)
  for head in Head.all { expect shift.order(head, :item(0)) }
  run_until(edit shift, it => it.items.holder(0) is not none)
  for _ in 0..2 { shift.advance() }
  expect shift.minds.count(mind => mind.has_order()) == 1
  expect Head.all.count(head => shift.order(head, :item(0))) == 1
  run(edit shift, 10)
  expect (shift.tally.done(:fetch), shift.tally.due(:fetch)) == (1, 1)
}

test "a head drops what it holds to bark, but not to sniff" {
  var shift = quiet_shift()
  throw(edit shift, :skull, 600.0, 400.0)
  expect shift.order(:doze, :item(0))
  run_until(edit shift, it => it.items.holder(0) is not none)
  send_in(edit shift, 0, :impostor)
  expect shift.order(:doze, :walker(0))
  run_until(edit shift, it => it.tally.done(:sniff) == 1)
  expect shift.items.holder(0) == Head.doze
  expect shift.order(:doze, :walker(0))
  run_until(edit shift, it => it.tally.done(:bark) == 1)
  expect shift.items.holder(0) is none and shift.items.by_id.has(0)
}

test "half a cake doesn't block Twig's mouth for good, or count as a fetch" {
  var shift = quiet_shift()
  throw(edit shift, :cake, 450.0, 400.0)
  expect shift.order(:twig, :item(0)) and shift.order(:gobble, :spot(800, 100))
  run_until(edit shift, it => it.mind(:twig).activity == :eating)
  expect shift.order(:twig, :pat)
  run(edit shift, 15)
  expect shift.items.held(:twig) is none and entries(shift).is_empty()
}

test "left alone, Doze naps to Orpheus's lullaby and lets him by" {
  var shift = quiet_shift()
  send_in(edit shift, 0, :orpheus)
  run_until(edit shift, it => it.mind(:doze).activity == :napping)
  expect shift.mind(:doze).job?.target == Target.walker(0)
  run(edit shift, 15)
  expect entries(shift) == [(:bark, none)]
}

test "unbraiding stops the heads' jobs, and gives back their whole necks" {
  var shift = quiet_shift()
  expect shift.order(:gobble, :spot(560, 620))
  run(edit shift, 1)
  expect shift.dog.necks.braid.free_length(:gobble) < 270
  var interrupted = copy shift
  shift.start_unbraiding()
  expect not shift.mind(:gobble).has_order()
  run_until(edit shift, it => not it.is_unbraiding)
  expect Head.all.all(head => shift.dog.necks.braid.free_length(head) == 270)

  interrupted.start_unbraiding()
  expect interrupted.order(:twig, :ferry) and not interrupted.is_unbraiding
}

test "what's undone at the bell is missed, and then nothing more happens" {
  var shift = quiet_shift()
  run(edit shift, 74)
  send_in(edit shift, 0, :robber)
  throw(edit shift, :skull, 600.0, 400.0)
  throw(edit shift, :cake, 600.0, 400.0)
  run(edit shift, 5)
  expect shift.tick == 75 * 60 and entries(shift) == [(:bark, none), (:fetch, none)]
  expect not shift.order(:twig, :ferry)
}

fn moods(shift: Shift) -> List<Int> { shift.minds.map(mind => mind.mood.percent()) }

test "a treat cheers a head only if it was sent for it" {
  var idle = quiet_shift()
  throw(edit idle, :cake, 600.0, 200.0)
  var told = copy idle
  expect told.order(:gobble, :item(0)) and told.order(:doze, :pat)
  run(edit idle, 10)
  run(edit told, 10)
  expect idle.items.by_id.size == 0 and moods(idle) == [55, 55, 55]
  expect moods(told) == [55 + 29, 55, 55 + 12]
  expect told.most_neglected() == [:twig]
}

fn ticks_sniffing(take shift: Shift, head: Head) -> Int {
  send_in(edit shift, 0, :shade)
  expect shift.order(head, :walker(0))
  run_until(edit shift, it => it.mind(head).activity == :sniffing)
  start = shift.tick
  run_until(edit shift, it => it.tally.done(:sniff) == 1)
  shift.tick - start + 1
}

test "Gobble sniffs twice as fast as the others, unless he's sulking" {
  var shift = quiet_shift()
  expect Head.all.map(head => ticks_sniffing(shift, head)) == [43, 85, 85]
  run(edit shift, 30)
  expect ticks_sniffing(shift, :gobble) == 85
}

fn ticks_barking(take shift: Shift, head: Head, role: Role) -> Int {
  send_in(edit shift, 0, role)
  expect shift.order(head, :walker(0))
  var ticks = 0
  while shift.tally.done(:bark) == 0 and not shift.is_over() {
    shift.advance()
    if shift.mind(head).activity == :barking { ticks += 1 }
  }

  ticks + 1
}

test "Doze barks twice as well as the others, unless he's sulking" {
  var shift = quiet_shift()
  expect Head.all.map(head => ticks_barking(shift, head, :robber)) == [75, 75, 38]
  run(edit shift, 30)
  expect Head.all.map(head => ticks_barking(shift, head, :robber)) == [150, 150, 75]
}

test "alone, Doze turns Orpheus back in 55 ticks of barking, and Twig in 110" {
  expect [Head.doze, :twig].map(head => ticks_barking(quiet_shift(), head, :orpheus)) == [55, 110]
}

// How long an order takes a head who's already at his own place, and the mood that it gains him.
fn errand(head: Head, target: Target) -> (Int, Int) {
  var shift = quiet_shift()
  run(edit shift, 4)
  var ignored = copy shift
  expect shift.order(head, target)
  while shift.mind(head).has_order() and not shift.is_over() {
    shift.advance()
    ignored.advance()
  }

  (shift.tick - 4 * 60, shift.mind(head).mood.percent() - ignored.mind(head).mood.percent())
}

test "a treat or a pat takes its full time from the order, and pulling at a spot earns nothing" {
  expect errand(:doze, :cushion) == (180, 15)
  expect errand(:gobble, :dish) == (60, 15)
  expect errand(:gobble, :pat) == (60, 12)
  expect errand(:gobble, :spot(400, 100)) == (150, 0)
}

test "Gobble finishes his bone before he goes for a cake" {
  var shift = quiet_shift()
  throw(edit shift, :bone, 500.0, 200.0)
  run_until(edit shift, it => it.mind(:gobble).activity == :eating)
  throw(edit shift, :cake, 700.0, 150.0)
  run_until(edit shift, it => it.mind(:gobble).job?.target != Target.item(0))
  expect shift.items.by_id.keys() == [1] and entries(shift) == [(:fetch, none)]
}

// Puts a cake in a head's mouth, and returns how many ticks he takes to eat it when he's told to.
fn ticks_eating(take shift: Shift, head: Head) -> Int {
  position = shift.dog.position(head)
  shift.items.add(Item { kind: :cake, thrown_from: position, position, flight_left: 0 })
  expect shift.items.pick_up(head, 0) and shift.order(head, :item(0))
  run_until(edit shift, it => not it.items.by_id.has(0))
  shift.tick
}

test "Gobble goes on eating while he leans out over the river" {
  var shift = quiet_shift()
  shift.dog.body.shoulders = Vector { x: 290.0, y: 400.0 }
  shift.dog.necks.stretch(:gobble, 270)
  shift.dog.necks.swing(:gobble, 0, false)
  expect ticks_eating(shift, :gobble) == 100
}

type Across = Int where 290 <= it <= 780
type Down = Int where 110 <= it <= 590

test "wherever the dog stands and however he's tangled, a meal takes the same time" (
  eater: Head,
  x: Across,
  y: Down,
  facing: u8,
  swings: List<(Head, Bearing)>,
) {
  var shift = quiet_shift()
  shift.dog.body.shoulders = Vector { x: F64(x), y: F64(y) }
  shift.dog.body.facing = F64(facing) / 40.0
  for (head, bearing) in swings { shift.dog.necks.swing(head, bearing, true) }
  shift.dog.necks.stretch(eater, 270)
  expect ticks_eating(shift, eater) == 100
}

test "a thing travels at its own head's mouth, and never out over the river" {
  var shift = quiet_shift()
  throw(edit shift, :skull, 600.0, 200.0)
  expect shift.order(:gobble, :item(0))
  run_until(edit shift, it => it.items.holder(0) is not none)
  expect (shift.dog.position(:gobble).distance_to(shift.items.by_id[0].position) - 48.0).abs()
    < 0.001
  for head in Head.all { expect shift.order(head, :spot(0, 200)) }
  for _ in 0..140 { shift.advance() }
  expect shift.dog.position(:gobble).x < 120.0 and shift.items.by_id[0].position.x == 170.0
}

fn events(shift: Shift) -> List<Event> { shift.news.map(news => news.event) }

test "a crossing and its undoing are each news for two seconds" {
  var shift = quiet_shift()
  expect shift.order(:gobble, :spot(400, 480))
  run_until(edit shift, it => not it.dog.necks.braid.crossings.is_empty())
  expect events(shift) == [:crossed]
  shift.start_unbraiding()
  run_until(edit shift, it => not it.is_unbraiding)
  expect events(shift) == [:crossed, :uncrossed]
  for _ in 0..119 { shift.advance() }
  expect events(shift) == [:uncrossed]
  shift.advance()
  expect events(shift).is_empty()
}

// How much each head has been cheered in all. A mood starts at 70%, and sinks by 1% in 40 ticks.
fn gains(shift: Shift) -> List<Int> { moods(shift).map(mood => mood - (2800 - shift.tick) / 40) }

fn helped(shift: Shift) -> List<Int> { Head.all.map(head => shift.tally.helped_by(head)) }

fn orders(shift: Shift) -> List<Bool> { shift.minds.map(mind => mind.has_order()) }

// A quiet shift with one walker, to whom these heads have just been sent.
fn set_on(role: Role, heads: [Head]) -> Shift {
  var shift = quiet_shift()
  send_in(edit shift, 0, role)
  for head in heads { expect shift.order(head, :walker(0)) }
  shift
}

fn count_doing(shift: Shift, activity: mind.Activity) -> Int {
  shift.minds.count(it => it.activity == activity)
}

test "two heads who sniff one shade are both thanked, in the tick that it's done" {
  var shift = set_on(:shade, [:gobble, :twig])
  run_until(edit shift, it => count_doing(it, :sniffing) == 2)
  run_until(edit shift, it => orders(it) != [true, true, false])
  expect orders(shift) == [false, false, false] and gains(shift) == [8, 8, 0]
  run(edit shift, 2)
  expect gains(shift) == [8, 8, 0] and (shift.tally.done(:sniff), shift.tally.due(:sniff)) == (1, 1)
  expect entries(shift) == [(:sniff, :twig)] and helped(shift) == [1, 0, 0]
}

test "a head who was sent elsewhere, or hasn't got there yet, isn't thanked" {
  var shift = set_on(:shade, [:gobble, :twig])
  run_until(edit shift, it => count_doing(it, :sniffing) == 2)
  expect shift.order(:twig, :spot(400, 300))
  run_until(edit shift, it => it.walkers[0].effort_left <= 12)
  expect shift.order(:doze, :walker(0))
  run_until(edit shift, it => it.tally.done(:sniff) == 1)
  expect entries(shift) == [(:sniff, :gobble)] and shift.mind(:twig).has_order()
  run(edit shift, 4)
  expect gains(shift) == [8, 0, 0] and helped(shift) == [0, 0, 0]
}

test "those who sniffed an impostor wait for an order, and a head on his way goes on to bark" {
  var shift = set_on(:impostor, [:gobble, :twig])
  run_until(edit shift, it => count_doing(it, :sniffing) == 2 and it.walkers[0].effort_left <= 18)
  expect shift.order(:doze, :walker(0))
  run_until(edit shift, it => it.tally.done(:sniff) == 1)
  expect orders(shift) == [false, false, true] and gains(shift) == [8, 8, 0]
  expect shift.minds.map(it => it.pause_left) == [45, 45, 0]
  run_until(edit shift, it => it.tally.done(:bark) == 1)
  expect shift.tally.done_by(:doze) == 1 and gains(shift) == [8, 8, 8]
}

test "Doze is as cheered by helping with Orpheus as by turning him back himself" {
  var alone = set_on(:orpheus, [:doze])
  run_until(edit alone, it => it.tally.done(:bark) == 1)
  expect gains(alone) == [0, 0, 29]

  var shift = set_on(:orpheus, [:gobble, :doze])
  run_until(edit shift, it => count_doing(it, :barking) == 2)

  // Gobble's turn comes first, so the next bark is the last.
  shift.walkers[0].effort_left = 2
  shift.advance()
  expect entries(shift) == [(:bark, :gobble)] and gains(shift) == [8, 0, 29]
}

test "napping to Orpheus's lullaby is no help, even if Doze is told to bark at the last moment" {
  var shift = set_on(:orpheus, [:gobble])
  run_until(edit shift, it => it.walkers[0].effort_left <= 10)
  expect shift.mind(:doze).activity == :napping
  if each(false, true) { expect shift.order(:doze, :walker(0)) }
  run(edit shift, 2)
  expect gains(shift) == [8, 0, 0] and helped(shift) == [0, 0, 0]
}

test "Doze alone barks at Heracles all the way to the gate, and doesn't wear him down" {
  var shift = set_on(:heracles, [:doze])
  var barked = 0
  while shift.walkers.get(0) is some(heracles) {
    expect heracles.effort_left == 1100 and shift.mind(:doze).has_order()
    shift.advance()
    barked += count_doing(shift, :barking)
  }

  run(edit shift, 2)
  expect barked > 500 and entries(shift) == [(:bark, none)] and gains(shift) == [0, 0, 0]
}

// Runs until Heracles turns back or `limit` is reached, and counts the ticks in which he's barked
// at by the whole team.
fn ticks_together(edit shift: Shift, team: Int, limit: Int = 1000) -> Int {
  var ticks = 0
  while ticks < limit and shift.tally.entries.is_empty() {
    shift.advance()
    if count_doing(shift, :barking) == team or shift.tally.done(:bark) == 1 { ticks += 1 }
  }

  ticks
}

fn ticks_for_team(team: [Head]) -> Int {
  var shift = set_on(:heracles, team)

  // Two of three may get there first, so he starts afresh once they all have.
  run_until(edit shift, it => count_doing(it, :barking) == team.size)
  shift.walkers[0].effort_left = Role.heracles.effort
  ticks = ticks_together(edit shift, team.size)
  expect gains(shift) == Head.all.map(head => if team.has(head) { 8 } else { 0 })
  expect shift.tally.done(:bark) == 1 and helped(shift).sum() == team.size - 1
  ticks
}

test "two or three heads wear Heracles down, each at his usual rate" {
  expect ticks_for_team([:gobble, :twig]) == 275
  expect ticks_for_team([:doze, :twig]) == 184
  expect ticks_for_team(Head.all) == 138
}

test "Heracles stays as worn down as he was, while Gobble is left alone with him" {
  var shift = set_on(:heracles, [:gobble, :twig])
  expect ticks_together(edit shift, 2, limit: 100) == 100
  expect shift.order(:twig, :pat)
  run(edit shift, 1)
  expect shift.mind(:gobble).activity == :barking and shift.order(:twig, :walker(0))
  expect ticks_together(edit shift, 2) == 175 and shift.tally.done(:bark) == 1
}

test "a head who joins in for the very last bark at Heracles is thanked, whoever's turn is first" {
  (first, second) = each((Head.gobble, Head.twig), (Head.twig, Head.gobble))
  var shift = set_on(:heracles, [first])
  shift.walkers[0].effort_left = 1
  run(edit shift, 1)
  expect shift.mind(first).activity == :barking and shift.order(second, :walker(0))
  run_until(edit shift, it => it.mind(second).activity != :reaching)
  expect entries(shift) == [(:bark, :gobble)] and helped(shift) == [0, 1, 0]
  expect gains(shift) == [8, 8, 0]
}

// Twig and Gobble take turns to climb over each other.
fn twist(edit shift: Shift, crossings: Int) {
  for i in 0..crossings {
    shift.dog.necks.swing(if i % 2 == 0 { :gobble } else { :twig }, 400, true)
  }

  expect shift.dog.necks.braid.crossings.size == crossings
}

test "a duty pays an obol as it's done, however many heads did it, and a missed one costs nothing" {
  var shift = quiet_shift(purse: 5)
  send_in(edit shift, 0, :shade)
  send_in(edit shift, 1, :robber)
  for head in [Head.gobble, :twig] { expect shift.order(head, :walker(0)) }
  run_until(edit shift, it => it.purse() != 5)
  expect shift.purse() == 6 and events(shift).has(:done(:sniff)) and helped(shift).sum() == 1
  run(edit shift, 15)
  expect shift.purse() == 6 and shift.tally.all_due() == 2
}

test "Unbraid takes out as many crossings as there are obols, and can't start without one" {
  var shift = quiet_shift(purse: 2)
  twist(edit shift, 5)
  record = copy shift.dog.necks.braid.crossings
  shift.start_unbraiding()
  expect shift.purse() == 2
  run_until(edit shift, it => it.dog.necks.braid.crossings.size == 4)
  expect shift.purse() == 1 and shift.is_unbraiding
  run_until(edit shift, it => not it.is_unbraiding)
  expect shift.dog.necks.braid.crossings == record[..3] and shift.purse() == 0

  shift.walkers[0] = Walker(:shade, shift.dog.position(:gobble), [bank.gate])
  expect shift.order(:gobble, :walker(0)) and shift.order(:twig, :pat) and shift.order(:doze, :pat)
  before = copy shift
  shift.start_unbraiding()
  expect not shift.is_unbraiding and shift.minds == before.minds

  run_until(edit shift, it => it.tally.all_done() == 1)
  expect shift.dog.necks.braid.crossings == record[..3]
  shift.start_unbraiding()
  run_until(edit shift, it => not it.is_unbraiding)
  expect shift.dog.necks.braid.crossings == record[..2] and shift.purse() == 0
}

test "a crossing that a head takes out by going back is free" {
  var shift = quiet_shift(purse: 1)
  expect shift.order(:gobble, :spot(400, 480))
  run_until(edit shift, it => not it.dog.necks.braid.crossings.is_empty())
  expect shift.order(:gobble, :dish)
  run_until(edit shift, it => it.dog.necks.braid.crossings.is_empty())
  expect shift.purse() == 1
}

test "in a single shift, Unbraid is free" {
  var shift = quiet_shift()
  twist(edit shift, 6)
  shift.start_unbraiding()
  run_until(edit shift, it => not it.is_unbraiding)
  expect shift.dog.necks.braid.crossings.is_empty() and shift.purse() is none
}

test "a striker refuses just his own trade" {
  for striker in Head.all {
    var shift = quiet_shift(purse: 5, strikers: [striker])
    for id, role in [Role.shade, :impostor, :robber, :orpheus] { send_in(edit shift, id, role) }
    for kind in [ItemKind.stick, :skull, :cake] { throw(edit shift, kind, 500.0, 300.0) }
    all = [
      Target.walker(0), :walker(1), :walker(2), :walker(3), :item(0), :item(1), :item(2), :ferry,
      :dish, :cushion, :pat, :spot(1, 1),
    ]
    own_trade = all[[0, 4, 2][Int(striker)]..][..2]
    for head in Head.all {
      var refused = List<Target>()
      for target in all {
        if not shift.order(head, target) { refused.push(target) }
      }

      expect if head == striker { refused == own_trade } else { refused.is_empty() }
    }
  }
}

test "a refusal is news, once however often he's asked, and neither wakes him nor stops an unbraiding" {
  var shift = quiet_shift(purse: 5, strikers: [:doze])
  run_until(edit shift, it => it.mind(:doze).activity == :napping)
  send_in(edit shift, 0, :robber)
  before = copy shift
  for _ in 0..2 { expect not shift.order(:doze, :walker(0)) }
  expect events(shift) == [:refused(:doze)] and shift.minds == before.minds
  run(edit shift, 1)
  expect shift.mind(:doze).activity == :napping

  var tangled = quiet_shift(purse: 5, strikers: [:doze])
  twist(edit tangled, 2)
  send_in(edit tangled, 0, :robber)
  tangled.start_unbraiding()
  expect not tangled.order(:doze, :walker(0)) and tangled.is_unbraiding
}

test "a striking Doze's order to an impostor ends without thanks if he's unmasked first" {
  is_still_waking = each(false, true)
  var shift = quiet_shift(purse: 5, strikers: [:doze])
  run_until(edit shift, it => it.mind(:doze).activity == :napping)
  shift.walkers[0] = Walker(:impostor, shift.dog.position(:gobble), [bank.gate])
  shift.walkers[0].effort_left = if is_still_waking { 4 } else { 130 }
  expect shift.order(:gobble, :walker(0)) and shift.order(:doze, :walker(0))
  run_until(edit shift, it => it.tally.done(:sniff) == 1)
  expect shift.mind(:doze).has_order() == shift.mind(:doze).is_waking()
  expect shift.mind(:doze).is_waking() == is_still_waking
  for _ in 0..120 {
    shift.advance()
    expect shift.mind(:doze).activity != :barking
  }

  expect orders(shift) == [false, false, false] and gains(shift) == [8, 0, 0]
  expect helped(shift) == [0, 0, 0] and shift.walkers[0].effort_left == 150
}

test "if he had sniffed too, he's thanked as a helper" {
  var shift = quiet_shift(purse: 5, strikers: [:doze])
  send_in(edit shift, 0, :impostor)
  expect shift.order(:gobble, :walker(0)) and shift.order(:doze, :walker(0))
  run_until(edit shift, it => count_doing(it, :sniffing) == 2)
  shift.walkers[0].effort_left = 2
  shift.advance()
  expect gains(shift) == [8, 0, 8] and helped(shift) == [0, 0, 1]
}

test "on strike, Doze still naps to the lullaby, and can't be told to bark at Orpheus" {
  var shift = quiet_shift(purse: 5, strikers: [:doze])
  send_in(edit shift, 0, :orpheus)
  run_until(edit shift, it => it.mind(:doze).activity == :napping)
  expect shift.mind(:doze).job?.target == Target.walker(0) and not shift.order(:doze, :walker(0))
  run(edit shift, 15)
  expect entries(shift) == [(:bark, none)]
}

test "on strike, Twig still fetches a stick by himself, and is paid for it" {
  var shift = quiet_shift(purse: 5, strikers: [:twig])
  throw(edit shift, :stick, 500.0, 300.0)
  throw(edit shift, :skull, 500.0, 400.0)
  run_until(edit shift, it => it.tally.all_done() == 1)
  expect entries(shift) == [(:fetch, :twig)] and shift.purse() == 6
  expect shift.order(:gobble, :item(1))
  run(edit shift, 10)
  expect entries(shift) == [(:fetch, :twig), (:fetch, :gobble)]
}

test "a lesson makes one head as good as the best at one duty, and sulking still halves it" {
  var barker = quiet_shift(lessons: [Lesson { head: :twig, duty: :bark }])
  var sniffer = quiet_shift(lessons: [Lesson { head: :doze, duty: :sniff }])
  expect Head.all.map(head => ticks_barking(barker, head, :orpheus)) == [110, 55, 55]
  expect Head.all.map(head => ticks_sniffing(barker, head)) == [43, 85, 85]
  expect Head.all.map(head => ticks_sniffing(sniffer, head)) == [43, 85, 43]
  run(edit barker, 30)
  run(edit sniffer, 30)
  expect ticks_barking(barker, :twig, :orpheus) == 110 and ticks_sniffing(sniffer, :doze) == 85
}

test "a lesson doesn't let Twig wear Heracles down alone" {
  var shift = quiet_shift(lessons: [Lesson { head: :twig, duty: :bark }])
  send_in(edit shift, 0, :heracles)
  expect shift.order(:twig, :walker(0))
  run(edit shift, 5)
  expect shift.mind(:twig).activity == :barking and shift.walkers[0].effort_left == 1100
}

test "peace ends one strike for 25 obols, and is sold only to a striker" {
  var shift = quiet_shift(purse: 60, strikers: [:gobble, :twig])
  send_in(edit shift, 0, :shade)
  throw(edit shift, :stick, 500.0, 300.0)
  expect not shift.make_peace(:doze) and shift.purse() == 60 and events(shift).is_empty()
  expect shift.make_peace(:twig) and shift.purse() == 35 and shift.order(:twig, :item(0))
  expect not shift.make_peace(:twig) and shift.purse() == 35
  expect not shift.order(:gobble, :walker(0))
  expect shift.make_peace(:gobble) and shift.purse() == 10 and shift.order(:gobble, :walker(0))
  expect events(shift) == [:appeased(:twig), :appeased(:gobble)]
}

test "tonight's wages count toward peace, which can't be bought after the bell" {
  var shift = quiet_shift(purse: 24, strikers: [:doze])
  expect not shift.make_peace(:doze) and shift.purse() == 24
  send_in(edit shift, 0, :shade)
  expect shift.order(:gobble, :walker(0))
  run_until(edit shift, it => it.purse() == 25)
  var late = copy shift
  expect shift.make_peace(:doze) and shift.purse() == 0
  run_until(edit late, it => it.is_over())
  expect not late.make_peace(:doze) and late.purse() == 25
}

test "peace leaves Doze napping at 50, and he then wakes and barks as he usually does" {
  var shift = quiet_shift(purse: 25, strikers: [:doze])
  run_until(edit shift, it => moods(it)[2] == 50)
  expect shift.make_peace(:doze)
  expect shift.mind(:doze).activity == :napping and moods(shift)[2] == 50
  expect ticks_barking(shift, :doze, :robber) == 38
  send_in(edit shift, 0, :robber)
  expect shift.order(:doze, :walker(0))
  start = shift.tick
  run_until(edit shift, it => not it.mind(:doze).is_waking())
  expect shift.tick - start == 30
}

test "heads who are at work when peace is made finish just when they would have, and are thanked" {
  var shift = quiet_shift(purse: 25, strikers: [:gobble])
  throw(edit shift, :skull, 500.0, 300.0)
  expect shift.order(:twig, :item(0))
  run_until(edit shift, it => it.items.held_id(:twig) is not none)
  shift.walkers[0] = Walker(:robber, shift.dog.position(:gobble), [bank.gate])
  expect shift.order(:gobble, :walker(0))
  run_until(edit shift, it => it.mind(:gobble).activity == :barking)
  var unappeased = copy shift
  expect orders(shift) == [true, true, false] and shift.make_peace(:gobble)
  while orders(shift).has(true) and not shift.is_over() {
    shift.advance()
    unappeased.advance()
    expect shift.minds == unappeased.minds and shift.tally == unappeased.tally
  }

  expect Set.of(entries(shift)) == Set.of([(Duty.bark, some(Head.gobble)), (:fetch, :twig)])
  expect gains(shift) == [8, 8, 0]
}

test "an unbraiding goes on after peace, for as long as there are obols" {
  left = each(0, 1, 5)
  var shift = quiet_shift(purse: 26 + left, strikers: [:doze])
  twist(edit shift, 4)
  shift.start_unbraiding()
  shift.advance()
  expect shift.unbraided == 1 and shift.purse() == 25 + left
  expect shift.make_peace(:doze) and shift.is_unbraiding == (left > 0)
  run_until(edit shift, it => not it.is_unbraiding)
  expect shift.dog.necks.braid.crossings.size == max(3 - left, 0)
  expect shift.purse() == max(left - 3, 0)
}
