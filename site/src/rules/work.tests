// Whole shifts under a careless player, with the brief's rules checked at every tick.
import ./braid { Crossing }
import ./commands { Command }
import ./nights { Night }
import ./vector { Vector }

type Across = Int where 0 <= it <= 960
type Down = Int where 0 <= it <= 720
type Move = press(Head, Command) | point(Head, Across, Down) | unbraid

table turnout(night: Night) -> (Int, Int, Int) {
  :first  => (7, 3, 5)
  :plague => (21, 7, 11)
  :heroes => (27, 12, 16)
}

fn make(edit shift: Shift, move: Move) {
  match move {
    :press(head, command) => {
      if commands.target_for(shift, head, command) is some(target) {
        expect shift.order(head, target)
      }
    }
    :point(head, x, y) => {
      expect shift.order(head, commands.target_at(shift, head, Vector { x: F64(x), y: F64(y) }))
    }
    :unbraid => shift.start_unbraiding()
  }
}

// Checks the record against where the heads really are, before a tick and after it.
fn check_crossings(before: Shift, after: Shift) {
  (was, now) = (before.dog.necks.braid.crossings, after.dog.necks.braid.crossings)
  var kept = 0
  while kept < min(was.size, now.size) and was[kept] == now[kept] { kept += 1 }
  passes = was[kept..].reversed() + now[kept..]
  if before.is_unbraiding { expect now.size == kept and passes.size <= 1 }

  // The heads pass in turn, once each at most, and only when they have somewhere to go.
  for i in 1..passes.size { expect Int(passes[i - 1].over) < Int(passes[i].over) }
  expect before.is_unbraiding or passes.all(pass => after.mind(pass.over).job is not none)

  var row = Head.all.list()
  for crossing in was + passes { trade_places(edit row, crossing) }
  expect row.map(head => after.dog.necks.bearing(head)).is_sorted()
  for head in Head.all {
    wound = now.count(crossing => crossing.over == head or crossing.under == head)
    expect after.dog.necks.braid.free_length(head) == 270 - 36 * wound - 18 * (now.size - wound)
  }
}

fn trade_places(edit row: List<Head>, crossing: Crossing) {
  over = row.find(crossing.over) else panic("every head is in the row")
  under = row.find(crossing.under) else panic("every head is in the row")
  expect (over - under).abs() == 1
  row.swap(over, under)
}

fn checked_tick(edit shift: Shift) {
  before = copy shift
  dog = before.dog
  was_idle = shift.minds.map(mind => mind.is_idle() and not shift.is_unbraiding)
  settled = shift.tally.entries.size
  shift.advance()

  // Whoever is credited with a duty had it within a neck and a head of the knot.
  for entry in shift.tally.entries[settled..] {
    head = entry.done_by else continue
    reach = F64(dog.necks.braid.free_length(head)) + 70.001
    expect shift.news.any(news => {
      news.tick == shift.tick
        and news.event == :done(entry.duty)
        and news.position.distance_to(dog.knot()) <= reach
    })
  }

  check_crossings(before, shift)
  for head in Head.all {
    mind = shift.mind(head)

    // A head that was idle now has a target, unless it has just finished with one.
    if was_idle[Int(head)] { expect mind.job is not none or mind.pause_left > 0 }
    if mind.job is some(job) and not job.is_ordered {
      expect cravings.craving(head, job.lure, false) > 0
    }
  }
}

test "however a shift is played, each duty is tallied just once" (
  night: Night,
  seed: u8,
  moves: List<Move>,
) {
  set_time_limit(120s)
  var shift = Shift(night, seed), unmasked = 0
  while not shift.is_over() {
    if shift.tick % 40 == 0 and not moves.is_empty() {
      make(edit shift, moves[shift.tick / 40 % moves.size])
    }

    checked_tick(edit shift)
    unmasked += shift.news.count(news => news.tick == shift.tick and news.event == :unmasked)
  }

  (arrivals, sneaks, throws) = turnout(night)
  expect Duty.all.map(duty => shift.tally.due(duty)) == [arrivals, sneaks + unmasked, throws]
}

test "a sulking head strains harder after its craving, and Twig pulls hardest to fetch" {
  var shift = Shift { night: :first, timetable: [] }
  shift.advance()
  expect aim(shift, :doze).strength == 0.3
  for _ in 0..30 * 60 { shift.advance() }
  expect aim(shift, :doze).strength == 0.3 * 1.4
  expect shift.order(:gobble, :ferry) and shift.order(:twig, :ferry)
  expect aim(shift, :gobble).strength == 1.0 and aim(shift, :twig).strength == 1.4
}
