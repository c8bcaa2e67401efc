// Heads who share a walker: who is thanked, and how Heracles is worn down.
import ./bank
import ./fixtures {
  count_doing, entries, gains, helped, orders, quiet_shift, run, run_until, send_in,
}
import ./vector { Vector }
import ./walkers { Role, Walker }

// A quiet shift with one walker, to whom these heads have just been sent.
fn set_on(role: Role, heads: [Head]) -> Shift {
  var shift = quiet_shift()
  send_in(edit shift, 0, role)
  for head in heads { expect shift.order(head, :walker(0)) }
  shift
}

test "two heads who sniff one shade are both thanked, in the tick that it's done" {
  var shift = set_on(:shade, [:gobble, :twig])
  run_until(edit shift, it => count_doing(it, :sniffing) == 2)
  run_until(edit shift, it => orders(it) != [true, true, false])
  expect orders(shift) == [false, false, false] and gains(shift) == [8, 8, 0]
  run(edit shift, 2)
  expect gains(shift) == [8, 8, 0] and (shift.tally.done(:sniff), shift.tally.due(:sniff)) == (1, 1)
  expect entries(shift) == [(:sniff, :twig)] and helped(shift) == [1, 0, 0]
}

test "a head who was sent elsewhere, or hasn't got there yet, isn't thanked" {
  var shift = set_on(:shade, [:gobble, :twig])
  run_until(edit shift, it => count_doing(it, :sniffing) == 2)
  expect shift.order(:twig, :spot(400, 300))
  run_until(edit shift, it => it.walkers[0].effort_left <= 12)
  expect shift.order(:doze, :walker(0))
  run_until(edit shift, it => it.tally.done(:sniff) == 1)
  expect entries(shift) == [(:sniff, :gobble)] and shift.mind(:twig).has_order()
  run(edit shift, 4)
  expect gains(shift) == [8, 0, 0] and helped(shift) == [0, 0, 0]
}

test "those who sniffed an impostor wait for an order, and a head on his way goes on to bark" {
  var shift = set_on(:impostor, [:gobble, :twig])
  run_until(edit shift, it => count_doing(it, :sniffing) == 2 and it.walkers[0].effort_left <= 18)
  expect shift.order(:doze, :walker(0))
  run_until(edit shift, it => it.tally.done(:sniff) == 1)
  expect orders(shift) == [false, false, true] and gains(shift) == [8, 8, 0]
  expect shift.minds.map(it => it.pause_left) == [45, 45, 0]
  run_until(edit shift, it => it.tally.done(:bark) == 1)
  expect shift.tally.done_by(:doze) == 1 and gains(shift) == [8, 8, 8]
}

test "Doze is as cheered by helping with Orpheus as by turning him back himself" {
  var alone = set_on(:orpheus, [:doze])
  run_until(edit alone, it => it.tally.done(:bark) == 1)
  expect gains(alone) == [0, 0, 29]

  var shift = set_on(:orpheus, [:gobble, :doze])
  run_until(edit shift, it => count_doing(it, :barking) == 2)

  // Gobble's turn comes first, so the next bark is the last.
  shift.walkers[0].effort_left = 2
  shift.advance()
  expect entries(shift) == [(:bark, :gobble)] and gains(shift) == [8, 0, 29]
}

test "napping to Orpheus's lullaby is no help, even if Doze is told to bark at the last moment" {
  var shift = set_on(:orpheus, [:gobble])
  run_until(edit shift, it => it.walkers[0].effort_left <= 10)
  expect shift.mind(:doze).activity == :napping
  if each(false, true) { expect shift.order(:doze, :walker(0)) }
  run(edit shift, 2)
  expect gains(shift) == [8, 0, 0] and helped(shift) == [0, 0, 0]
}

test "Doze alone barks at Heracles all the way to the gate, and doesn't wear him down" {
  var shift = set_on(:heracles, [:doze])
  var barked = 0
  while shift.walkers.get(0) is some(heracles) {
    expect heracles.effort_left == 1100 and shift.mind(:doze).has_order()
    shift.advance()
    barked += count_doing(shift, :barking)
  }

  run(edit shift, 2)
  expect barked > 500 and entries(shift) == [(:bark, none)] and gains(shift) == [0, 0, 0]
}

// Runs until Heracles turns back or `limit` is reached, and counts the ticks in which he's barked
// at by the whole team.
fn ticks_together(edit shift: Shift, team: Int, limit: Int = 1000) -> Int {
  var ticks = 0
  while ticks < limit and shift.tally.entries.is_empty() {
    shift.advance()
    if count_doing(shift, :barking) == team or shift.tally.done(:bark) == 1 { ticks += 1 }
  }

  ticks
}

fn ticks_for_team(team: [Head]) -> Int {
  var shift = set_on(:heracles, team)

  // Two of three may get there first, so he starts afresh once they all have.
  run_until(edit shift, it => count_doing(it, :barking) == team.size)
  shift.walkers[0].effort_left = Role.heracles.effort
  ticks = ticks_together(edit shift, team.size)
  expect gains(shift) == Head.all.map(head => if team.has(head) { 8 } else { 0 })
  expect shift.tally.done(:bark) == 1 and helped(shift).sum() == team.size - 1
  ticks
}

test "two or three heads wear Heracles down, each at his usual rate" {
  expect ticks_for_team([:gobble, :twig]) == 275
  expect ticks_for_team([:doze, :twig]) == 184
  expect ticks_for_team(Head.all) == 138
}

test "Heracles stays as worn down as he was, while Gobble is left alone with him" {
  var shift = set_on(:heracles, [:gobble, :twig])
  expect ticks_together(edit shift, 2, limit: 100) == 100
  expect shift.order(:twig, :pat)
  run(edit shift, 1)
  expect shift.mind(:gobble).activity == :barking and shift.order(:twig, :walker(0))
  expect ticks_together(edit shift, 2) == 175 and shift.tally.done(:bark) == 1
}

test "a head who joins in for the very last bark at Heracles is thanked, whoever's turn is first" {
  (first, second) = each((Head.gobble, Head.twig), (Head.twig, Head.gobble))
  var shift = set_on(:heracles, [first])
  shift.walkers[0].effort_left = 1
  run(edit shift, 1)
  expect shift.mind(first).activity == :barking and shift.order(second, :walker(0))
  run_until(edit shift, it => it.mind(second).activity != :reaching)
  expect entries(shift) == [(:bark, :gobble)] and helped(shift) == [0, 1, 0]
  expect gains(shift) == [8, 8, 0]
}

// Two walkers pass close by the dog, so that the heads often share one.
fn crowded_shift(roles: (Role, Role)) -> Shift {
  var shift = quiet_shift()
  shift.walkers[0] = Walker(roles.0, Vector { x: 500.0, y: 380.0 }, [bank.gate])
  shift.walkers[1] = Walker(roles.1, Vector { x: 400.0, y: 480.0 }, [bank.gate])
  shift
}

type WalkerId = Int where 0 <= it <= 1
type Call = send(Head, WalkerId) | send_all(WalkerId) | send_off(Head) | unbraid
type Gap = Int where 0 <= it <= 60
type Calls = List<(Call, Gap)> where it.size <= 12

fn call(edit shift: Shift, given: Call) {
  match given {
    :send(head, id) => _ = shift.order(head, :walker(id))
    :send_all(id) => for head in Head.all { _ = shift.order(head, :walker(id)) }
    :send_off(head) => expect shift.order(head, :spot(400, 150))
    :unbraid => shift.start_unbraiding()
  }
}

// The walker that a head has an order to, if he still needs seeing to.
fn sent_to(shift: Shift, head: Head) -> Int? {
  job = try shift.mind(head).job
  :walker(id) = job.target else return none
  if job.is_ordered and (try shift.walkers.get(id)).effort_left > 0 { id } else { none }
}

fn is_in_reach(shift: Shift, head: Head, id: Int) -> Bool {
  sent_to(shift, head) == id
    and not shift.mind(head).is_waking()
    and shift.dog.position(head).distance_to(shift.walkers[id].position) <= 70.0
}

// `worked_on` is a notebook that's kept outside the game. It has the walker that each head has
// spent a tick of his present order on.
fn check_thanks(edit shift: Shift, edit worked_on: [Int?; 3]) {
  before = copy shift
  shift.advance()
  var thanked = List<Head>()
  for entry in shift.tally.entries[before.tally.entries.size..] {
    finisher = entry.done_by else continue
    id = sent_to(before, finisher) else panic("he was sent there")

    // Those whose turns come before the finisher's have had this tick too, and at Heracles all
    // have.
    team = Head.all.filter(head => {
      has_had_tick = Int(head) <= Int(finisher) or before.walkers[id].role == :heracles
      worked_on[Int(head)] == id or (has_had_tick and is_in_reach(before, head, id))
    })

    expect entry.helpers == team.filter(head => head != finisher)
    thanked += team
  }

  for head in Head.all {
    var mood = copy before.mind(head).mood
    mood.advance(shift.tick)
    id = sent_to(before, head)
    if thanked.has(head) {
      is_lullaby = id is some(walker) and before.walkers[walker].role == :orpheus
      mood.cheer(if head == :doze and is_lullaby { 29 } else { 8 })
      expect shift.mind(head).job is none and shift.mind(head).pause_left == 45
    } else if id is some(walker) and shift.walkers.get(walker)?.needs_attention() == true {
      expect sent_to(shift, head) == id
    }

    expect shift.mind(head).mood == mood
    if id is some(walker) and is_in_reach(before, head, walker) { worked_on[Int(head)] = id }
  }

  forget_old_orders(shift, edit worked_on)
}

fn forget_old_orders(shift: Shift, edit worked_on: [Int?; 3]) {
  for head in Head.all {
    if worked_on[Int(head)] != sent_to(shift, head) { worked_on[Int(head)] = none }
  }
}

test "whoever is still on a duty when it's done is thanked once, and nobody else is" (
  roles: (Role, Role),
  calls: Calls,
) {
  set_time_limit(120s)
  var shift = crowded_shift(roles)
  var worked_on: [Int?; 3] = [none, none, none]
  for (given, gap) in calls {
    call(edit shift, given)
    forget_old_orders(shift, edit worked_on)
    for _ in 0..gap { check_thanks(edit shift, edit worked_on) }
  }

  for _ in 0..300 { check_thanks(edit shift, edit worked_on) }
}

fn check_wear(edit shift: Shift) {
  before = copy shift
  shift.advance()
  was = before.walkers.get(0) else return
  now = shift.walkers.get(0) else return
  barkers = Head.all.filter(head => is_in_reach(before, head, 0))
  wear = barkers.sum(head => if head == :doze { 4 } else { 2 })
  expect now.effort_left == max(was.effort_left - if barkers.size >= 2 { wear } else { 0 }, 0)
  if now.effort_left > 0 {
    expect barkers.all(head => shift.mind(head).activity == :barking)
  } else if was.effort_left > 0 {
    expect barkers.all(head => shift.mind(head).mood.percent() > before.mind(head).mood.percent())
  }
}

type Effort = Int where 1 <= it <= 1100

test "however heads come and go, Heracles is worn down in just the ticks when two or more bark" (
  effort_left: Effort,
  other: Role,
  calls: Calls,
) {
  set_time_limit(120s)
  var shift = crowded_shift((:heracles, other))
  shift.walkers[0].effort_left = effort_left
  for (given, gap) in calls {
    call(edit shift, given)
    for _ in 0..gap { check_wear(edit shift) }
  }

  for _ in 0..300 { check_wear(edit shift) }
}
