// Whole shifts under a careless player, with the brief's rules checked at every tick.
import ./braid { Crossing }
import ./cravings { Lure }
import ./fixtures { quiet_shift }
import ./nights { Night }
import ./players { Input, give }
import ./vector { Vector }
import ./watch { Watch }

table turnout(night: Night) -> (Int, Int, Int) {
  :first  => (7, 3, 5)
  :plague => (21, 7, 11)
  :heroes => (27, 12, 16)
}

// Checks the record against where the heads really are, before a tick and after it.
fn check_crossings(before: Shift, after: Shift) {
  (was, now) = (before.dog.necks.braid.crossings, after.dog.necks.braid.crossings)
  var kept = 0
  while kept < min(was.size, now.size) and was[kept] == now[kept] { kept += 1 }
  passes = was[kept..].reversed() + now[kept..]
  if before.is_unbraiding { expect now.size == kept and passes.size <= 1 }

  // The heads pass in turn, once each at most, and only when they have somewhere to go.
  for i in 1..passes.size { expect Int(passes[i - 1].over) < Int(passes[i].over) }
  expect before.is_unbraiding or passes.all(pass => after.mind(pass.over).job is not none)

  var row = Head.all.list()
  for crossing in was + passes { trade_places(edit row, crossing) }
  expect row.map(head => after.dog.necks.bearing(head)).is_sorted()
  for head in Head.all {
    wound = now.count(crossing => crossing.over == head or crossing.under == head)
    expect after.dog.necks.braid.free_length(head) == 270 - 36 * wound - 18 * (now.size - wound)
  }
}

fn trade_places(edit row: List<Head>, crossing: Crossing) {
  over = row.find(crossing.over) else panic("every head is in the row")
  under = row.find(crossing.under) else panic("every head is in the row")
  expect (over - under).abs() == 1
  row.swap(over, under)
}

// What each head craves, with his favorite first.
table tastes(head: Head, is_mouth_full: Bool) -> List<Lure> {
  :gobble | _     => [:thing(:cake), :thing(:bone), :dish]
  :twig   | false => [:thing(:stick), :thing(:oar), :ferry]
  :twig   | true  => [:ferry]
  :doze   | _     => [:lullaby, :cushion]
}

data Sight { target: Target, lure: Lure, position: Vector }

fn sights(shift: Shift) -> List<Sight> {
  var seen = [
    Sight { target: :dish, lure: :dish, position: bank.dish },
    Sight { target: :ferry, lure: :ferry, position: bank.ferry },
    Sight { target: :cushion, lure: :cushion, position: bank.cushion },
  ].list()
  for id, item in shift.items.by_id {
    seen.push(Sight { target: :item(id), lure: :thing(item.kind), position: item.position })
  }

  for id, walker in shift.walkers {
    if walker.role == :orpheus and walker.effort_left > 0 {
      seen.push(Sight { target: :walker(id), lure: :lullaby, position: walker.position })
    }
  }

  seen
}

fn is_taken(shift: Shift, head: Head, target: Target) -> Bool {
  target is :item(id) and Head.all.any(other => other != head and shift.items.held_id(other) == id)
}

// A head that was idle has gone for what he craves most, and the nearest of those. He needn't have
// seen a thing that another head took, dropped or used up during the tick.
fn check_choice(before: Shift, after: Shift, head: Head) {
  held = before.items.held_id(head)
  job = after.mind(head).job else {
    expect held is some(id) and not after.items.by_id.has(id)
    return
  }

  seen = sights(before) + sights(after)
  liked = tastes(head, held is not none)
  from = before.dog.position(head)
  chosen = seen.first_where(sight => sight.target == job.target) else panic("it's on the bank")
  rank = liked.find(chosen.lure) else panic("he craves it")
  expect not job.is_ordered and job.lure == chosen.lure
  for sight in sights(after) {
    if is_taken(before, head, sight.target) or is_taken(after, head, sight.target) { continue }
    expect not liked[..rank].has(sight.lure)
    rival = seen.first_where(it => it.target == sight.target) else sight
    if rival.lure == chosen.lure {
      expect from.distance_to(chosen.position) < from.distance_to(rival.position) + 1.0
    }
  }
}

fn check_tick(before: Shift, after: Shift) {
  dog = before.dog
  settled = before.tally.entries.size

  // Whoever is credited with a duty had it within a neck and a head of the knot.
  for entry in after.tally.entries[settled..] {
    head = entry.done_by else continue
    reach = F64(dog.necks.braid.free_length(head)) + 70.001
    expect after.news.any(news => {
      news.tick == after.tick
        and news.event == :done(entry.duty)
        and news.position.distance_to(dog.knot()) <= reach
    })
  }

  check_crossings(before, after)
  for head in Head.all {
    mind = after.mind(head)
    if before.mind(head).is_idle() and not before.is_unbraiding {
      check_choice(before, after, head)
    }

    if mind.job is some(job) and not job.is_ordered {
      expect cravings.craving(head, job.lure, false) > 0
    }
  }
}

test "however a shift is played, each duty is tallied just once" (
  night: Night,
  seed: u8,
  inputs: List<Input>,
) {
  set_time_limit(120s)

  // A single shift has no strike to end.
  moves = inputs.filter(input => input is not :peace(_))
  var watch = Watch(night, seed), unmasked = 0
  while not watch.shift.is_over() {
    tick = watch.shift.tick
    if tick % 40 == 0 and not moves.is_empty() { give(edit watch, moves[tick / 40 % moves.size]) }
    before = copy watch.shift
    watch.advance()
    check_tick(before, watch.shift)
    unmasked += watch.shift.news.count(news => news.tick == tick + 1 and news.event == :unmasked)
  }

  (arrivals, sneaks, throws) = turnout(night)
  expect Duty.all.map(duty => watch.shift.tally.due(duty)) == [arrivals, sneaks + unmasked, throws]
}

test "a sulking head strains harder after its craving, and Twig pulls hardest to fetch" {
  var shift = quiet_shift()
  shift.advance()
  expect aim(shift, :doze).strength == 0.3
  for _ in 0..30 * 60 { shift.advance() }
  expect aim(shift, :doze).strength == 0.3 * 1.4
  expect shift.order(:gobble, :ferry) and shift.order(:twig, :ferry)
  expect aim(shift, :gobble).strength == 1.0 and aim(shift, :twig).strength == 1.4
}

test "an order outpulls the strongest craving, and Twig pulls hardest on the way out too" {
  var shift = quiet_shift()
  shift.items.add(items.Item { kind: :stick, thrown_from: bank.ferry, position: bank.jetty })
  shift.advance()
  expect aim(shift, :twig) == Aim { target: :item(0), point: bank.jetty, strength: 0.8 }
  expect shift.order(:twig, :item(0)) and aim(shift, :twig).strength == 1.4
  expect shift.order(:twig, :dish) and aim(shift, :twig).strength == 1.0
}
