// Whole shifts under a careless player, with the brief's rules checked at every tick.
import ./commands { Command }
import ./nights { Night }
import ./vector { Vector }

type Across = Int where 0 <= it <= 960
type Down = Int where 0 <= it <= 720
type Move = press(Head, Command) | point(Head, Across, Down) | unbraid

table turnout(night: Night) -> (Int, Int, Int) {
  :first  => (7, 3, 5)
  :plague => (21, 7, 11)
  :heroes => (27, 12, 16)
}

fn make(edit shift: Shift, move: Move) {
  match move {
    :press(head, command) => {
      if commands.target_for(shift, head, command) is some(target) {
        expect shift.order(head, target)
      }
    }
    :point(head, x, y) => {
      expect shift.order(head, commands.target_at(shift, head, Vector { x: F64(x), y: F64(y) }))
    }
    :unbraid => shift.start_unbraiding()
  }
}

fn checked_tick(edit shift: Shift) {
  dog = copy shift.dog
  was_idle = shift.minds.map(mind => mind.is_idle() and not shift.is_unbraiding)
  settled = shift.tally.entries.size
  shift.advance()

  // Whoever is credited with a duty had it within a neck and a head of the knot.
  for entry in shift.tally.entries[settled..] {
    head = entry.done_by else continue
    reach = F64(dog.necks.braid.free_length(head)) + 70.001
    expect shift.news.any(news => {
      news.tick == shift.tick
        and news.event == :done(entry.duty)
        and news.position.distance_to(dog.knot()) <= reach
    })
  }

  // Each head can make or undo one crossing in a tick, and only at the end of the record.
  before = dog.necks.braid.crossings
  kept = max(before.size - 3, 0)
  expect shift.dog.necks.braid.crossings[..kept] == before[..kept]

  for head in Head.all {
    mind = shift.mind(head)

    // A head that was idle now has a target, unless it has just finished with one.
    if was_idle[Int(head)] { expect mind.job is not none or mind.pause_left > 0 }
    if mind.job is some(job) and not job.is_ordered {
      expect cravings.craving(head, job.lure, false) > 0
    }
  }
}

test "however a shift is played, each duty is tallied just once" (
  night: Night,
  seed: u8,
  moves: List<Move>,
) {
  set_time_limit(120s)
  var shift = Shift(night, seed), unmasked = 0
  while not shift.is_over() {
    if shift.tick % 40 == 0 and not moves.is_empty() {
      make(edit shift, moves[shift.tick / 40 % moves.size])
    }

    checked_tick(edit shift)
    unmasked += shift.news.count(news => news.tick == shift.tick and news.event == :unmasked)
  }

  (arrivals, sneaks, throws) = turnout(night)
  expect Duty.all.map(duty => shift.tally.due(duty)) == [arrivals, sneaks + unmasked, throws]
}

test "a sulking head strains harder after its craving, and Twig pulls hardest to fetch" {
  var shift = Shift { night: :first, timetable: [] }
  shift.advance()
  expect aim(shift, :doze).strength == 0.3
  for _ in 0..30 * 60 { shift.advance() }
  expect aim(shift, :doze).strength == 0.3 * 1.4
  expect shift.order(:gobble, :ferry) and shift.order(:twig, :ferry)
  expect aim(shift, :gobble).strength == 1.0 and aim(shift, :twig).strength == 1.4
}
