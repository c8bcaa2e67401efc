import ./fixtures {
  entries, events, moods, quiet_shift, run, run_until, send_in, throw, ticks_barking,
  ticks_sniffing,
}
import ./items { Item }
import ./necks { Bearing }

test "with nothing on the bank, each head settles at its own place" {
  var shift = quiet_shift()
  run(edit shift, 1)
  expect Head.all.map(head => shift.mind(head).job?.target) == [:dish, :ferry, :cushion]
}

test "Twig fetches a stick unasked, but not a sandal" {
  var shift = quiet_shift()
  throw(edit shift, :stick, 500.0, 300.0)
  throw(edit shift, :sandal, 500.0, 400.0)
  run(edit shift, 20)
  expect entries(shift) == [(:fetch, :twig), (:fetch, none)]
}

test "Gobble eats a bone, unless he's told to fetch it" {
  var idle = quiet_shift()
  throw(edit idle, :bone, 500.0, 200.0)
  var told = copy idle
  expect told.order(:gobble, :item(0))
  run(edit idle, 10)
  run(edit told, 10)
  expect entries(idle) == [(:fetch, none)]
  expect entries(told) == [(:fetch, :gobble)]
}

test "an order holds against a craving, which comes back when the job is done" {
  var shift = quiet_shift()
  send_in(edit shift, 0, :shade)
  expect shift.order(:gobble, :walker(0))
  throw(edit shift, :cake, 700.0, 150.0)
  run_until(edit shift, it => it.mind(:gobble).job?.target != Target.walker(0))
  expect entries(shift) == [(:sniff, :gobble)]
  run(edit shift, 1)
  expect shift.mind(:gobble).job?.target == Target.item(0)
}

test "a shade that three heads sniff counts once, and one that none does is missed" {
  var shift = quiet_shift()
  send_in(edit shift, 0, :shade)
  send_in(edit shift, 1, :shade)
  for head in Head.all { expect shift.order(head, :walker(0)) }
  run(edit shift, 15)
  expect (shift.tally.done(:sniff), shift.tally.due(:sniff)) == (1, 2)
  expect not shift.minds.any(mind => mind.has_order())
}

test "of three heads sent for one skull, one gets it and the others give up" {
  var shift = quiet_shift()
  throw(edit shift, :skull, 600.0, 200.0)
  for head in Head.all { expect shift.order(head, :item(0)) }
  run_until(edit shift, it => it.items.holder(0) is not none)
  for _ in 0..2 { shift.advance() }
  expect shift.minds.count(mind => mind.has_order()) == 1
  expect Head.all.count(head => shift.order(head, :item(0))) == 1
  run(edit shift, 10)
  expect (shift.tally.done(:fetch), shift.tally.due(:fetch)) == (1, 1)
}

test "a head drops what it holds to bark, but not to sniff" {
  var shift = quiet_shift()
  throw(edit shift, :skull, 600.0, 400.0)
  expect shift.order(:doze, :item(0))
  run_until(edit shift, it => it.items.holder(0) is not none)
  send_in(edit shift, 0, :impostor)
  expect shift.order(:doze, :walker(0))
  run_until(edit shift, it => it.tally.done(:sniff) == 1)
  expect shift.items.holder(0) == Head.doze
  expect shift.order(:doze, :walker(0))
  run_until(edit shift, it => it.tally.done(:bark) == 1)
  expect shift.items.holder(0) is none and shift.items.by_id.has(0)
}

test "half a cake doesn't block Twig's mouth for good, or count as a fetch" {
  var shift = quiet_shift()
  throw(edit shift, :cake, 450.0, 400.0)
  expect shift.order(:twig, :item(0)) and shift.order(:gobble, :spot(800, 100))
  run_until(edit shift, it => it.mind(:twig).activity == :eating)
  expect shift.order(:twig, :pat)
  run(edit shift, 15)
  expect shift.items.held(:twig) is none and entries(shift).is_empty()
}

test "left alone, Doze naps to Orpheus's lullaby and lets him by" {
  var shift = quiet_shift()
  send_in(edit shift, 0, :orpheus)
  run_until(edit shift, it => it.mind(:doze).activity == :napping)
  expect shift.mind(:doze).job?.target == Target.walker(0)
  run(edit shift, 15)
  expect entries(shift) == [(:bark, none)]
}

test "unbraiding stops the heads' jobs, and gives back their whole necks" {
  var shift = quiet_shift()
  expect shift.order(:gobble, :spot(560, 620))
  run(edit shift, 1)
  expect shift.dog.necks.braid.free_length(:gobble) < 270
  var interrupted = copy shift
  shift.start_unbraiding()
  expect not shift.mind(:gobble).has_order()
  run_until(edit shift, it => not it.is_unbraiding)
  expect Head.all.all(head => shift.dog.necks.braid.free_length(head) == 270)

  interrupted.start_unbraiding()
  expect interrupted.order(:twig, :ferry) and not interrupted.is_unbraiding
}

test "what's undone at the bell is missed, and then nothing more happens" {
  var shift = quiet_shift()
  run(edit shift, 74)
  send_in(edit shift, 0, :robber)
  throw(edit shift, :skull, 600.0, 400.0)
  throw(edit shift, :cake, 600.0, 400.0)
  run(edit shift, 5)
  expect shift.tick == 75 * 60 and entries(shift) == [(:bark, none), (:fetch, none)]
  expect not shift.order(:twig, :ferry)
}

test "a treat cheers a head only if it was sent for it" {
  var idle = quiet_shift()
  throw(edit idle, :cake, 600.0, 200.0)
  var told = copy idle
  expect told.order(:gobble, :item(0)) and told.order(:doze, :pat)
  run(edit idle, 10)
  run(edit told, 10)
  expect idle.items.by_id.size == 0 and moods(idle) == [55, 55, 55]
  expect moods(told) == [55 + 29, 55, 55 + 12]
  expect told.most_neglected() == [:twig]
}

test "Gobble sniffs twice as fast as the others, unless he's sulking" {
  var shift = quiet_shift()
  expect Head.all.map(head => ticks_sniffing(shift, head)) == [43, 85, 85]
  run(edit shift, 30)
  expect ticks_sniffing(shift, :gobble) == 85
}

test "Doze barks twice as well as the others, unless he's sulking" {
  var shift = quiet_shift()
  expect Head.all.map(head => ticks_barking(shift, head, :robber)) == [75, 75, 38]
  run(edit shift, 30)
  expect Head.all.map(head => ticks_barking(shift, head, :robber)) == [150, 150, 75]
}

test "alone, Doze turns Orpheus back in 55 ticks of barking, and Twig in 110" {
  expect [Head.doze, :twig].map(head => ticks_barking(quiet_shift(), head, :orpheus)) == [55, 110]
}

// How long an order takes a head who's already at his own place, and the mood that it gains him.
fn errand(head: Head, target: Target) -> (Int, Int) {
  var shift = quiet_shift()
  run(edit shift, 4)
  var ignored = copy shift
  expect shift.order(head, target)
  while shift.mind(head).has_order() and not shift.is_over() {
    shift.advance()
    ignored.advance()
  }

  (shift.tick - 4 * 60, shift.mind(head).mood.percent() - ignored.mind(head).mood.percent())
}

test "a treat or a pat takes its full time from the order, and pulling at a spot earns nothing" {
  expect errand(:doze, :cushion) == (180, 15)
  expect errand(:gobble, :dish) == (60, 15)
  expect errand(:gobble, :pat) == (60, 12)
  expect errand(:gobble, :spot(400, 100)) == (150, 0)
}

test "Gobble finishes his bone before he goes for a cake" {
  var shift = quiet_shift()
  throw(edit shift, :bone, 500.0, 200.0)
  run_until(edit shift, it => it.mind(:gobble).activity == :eating)
  throw(edit shift, :cake, 700.0, 150.0)
  run_until(edit shift, it => it.mind(:gobble).job?.target != Target.item(0))
  expect shift.items.by_id.keys() == [1] and entries(shift) == [(:fetch, none)]
}

// Puts a cake in a head's mouth, and returns how many ticks he takes to eat it when he's told to.
fn ticks_eating(take shift: Shift, head: Head) -> Int {
  position = shift.dog.position(head)
  shift.items.add(Item { kind: :cake, thrown_from: position, position, flight_left: 0 })
  expect shift.items.pick_up(head, 0) and shift.order(head, :item(0))
  run_until(edit shift, it => not it.items.by_id.has(0))
  shift.tick
}

test "Gobble goes on eating while he leans out over the river" {
  var shift = quiet_shift()
  shift.dog.body.shoulders = Vector { x: 290.0, y: 400.0 }
  shift.dog.necks.stretch(:gobble, 270)
  shift.dog.necks.swing(:gobble, 0, false)
  expect ticks_eating(shift, :gobble) == 100
}

type Across = Int where 290 <= it <= 780
type Down = Int where 110 <= it <= 590

test "wherever the dog stands and however he's tangled, a meal takes the same time" (
  eater: Head,
  x: Across,
  y: Down,
  facing: u8,
  swings: List<(Head, Bearing)>,
) {
  var shift = quiet_shift()
  shift.dog.body.shoulders = Vector { x: F64(x), y: F64(y) }
  shift.dog.body.facing = F64(facing) / 40.0
  for (head, bearing) in swings { shift.dog.necks.swing(head, bearing, true) }
  shift.dog.necks.stretch(eater, 270)
  expect ticks_eating(shift, eater) == 100
}

test "a thing travels at its own head's mouth, and never out over the river" {
  var shift = quiet_shift()
  throw(edit shift, :skull, 600.0, 200.0)
  expect shift.order(:gobble, :item(0))
  run_until(edit shift, it => it.items.holder(0) is not none)
  expect (shift.dog.position(:gobble).distance_to(shift.items.by_id[0].position) - 48.0).abs()
    < 0.001
  for head in Head.all { expect shift.order(head, :spot(0, 200)) }
  for _ in 0..140 { shift.advance() }
  expect shift.dog.position(:gobble).x < 120.0 and shift.items.by_id[0].position.x == 170.0
}

test "a crossing and its undoing are each news for two seconds" {
  var shift = quiet_shift()
  expect shift.order(:gobble, :spot(400, 480))
  run_until(edit shift, it => not it.dog.necks.braid.crossings.is_empty())
  expect events(shift) == [:crossed]
  shift.start_unbraiding()
  run_until(edit shift, it => not it.is_unbraiding)
  expect events(shift) == [:crossed, :uncrossed]
  for _ in 0..119 { shift.advance() }
  expect events(shift) == [:uncrossed]
  shift.advance()
  expect events(shift).is_empty()
}
