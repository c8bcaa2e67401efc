// What's proved of heads who share a walker: who's thanked, and that Heracles takes two. None of
// this is built into the page.
import ./cravings
import ./heads { Head }
import ./mind { Mind }
import ./shift { Shift }
import ./targets

// The walker that a head has an order to, unless he's still waking.
pub spec fn charge(mind: Mind) -> Int? {
  job = try mind.job
  :walker(id) = job.target else return none
  if job.is_ordered and not mind.is_waking() { id } else { none }
}

spec fn ticks_spent(mind: Mind) -> Int { mind.job?.ticks else 0 }

pub spec fn is_at(shift: Shift, head: Head, id: Int) -> Bool {
  charge(shift.mind(head)) == id
    and shift.walkers.get(id) is some(walker)
    and shift.dog.touches(head, walker.position)
}

// This walker has been sniffed or turned back between the two moments.
pub spec fn is_done(before: Shift, after: Shift, id: Int) -> Bool {
  before.walkers.get(id) is some(was)
    and after.walkers.get(id) is some(now)
    and was.effort_left > 0
    and (now.effort_left <= 0 or now.role != was.role)
}

// His order is over, he's waiting for the next, and he has been cheered just once.
pub spec fn is_thanked(was: Mind, now: Mind, head: Head) -> Bool {
  job = was.job else return false
  praise = 8 + 7 * cravings.craving(head, job.lure, false)
  now.job is none
    and now.activity == :resting
    and now.pause_left == 45
    and now.mood.is_cheered_by(praise, was.mood)
}

// A head who was sent to a walker is thanked if the duty is done and he has worked on it. Otherwise
// he isn't, unless he has just got there. A striker needn't be thanked for a duty that he refuses.
pub spec fn has_had_his_due(before: Shift, after: Shift, head: Head) -> Bool {
  (was, now) = (before.mind(head), after.mind(head))
  id = charge(was) else return true
  if not is_done(before, after, id) { return identical(now.mood, was.mood) }
  if ticks_spent(was) > 0 {
    is_let_go = targets.refuses(before, head, :walker(id)) and identical(now.mood, was.mood)
    return is_thanked(was, now, head) or is_let_go
  }

  identical(now.mood, was.mood) or (is_thanked(was, now, head) and is_at(before, head, id))
}

// Heracles never recovers, and is worn down only if two heads who were sent to him can both bark.
pub spec fn heracles_takes_two(before: Shift, after: Shift) -> Bool {
  every id, was in before.walkers {
    if was.role == :heracles and after.walkers.get(id) is some(now) {
      now.effort_left == was.effort_left
        or (now.effort_left < was.effort_left
          and Head.all.count(head => is_at(before, head, id)) >= 2)
    }
  }
}

// If a head's turn tallies a duty, the entry names just the other heads who were thanked in it.
pub spec fn tallies_helpers(before: Shift, after: Shift, head: Head) -> Bool {
  every other: Head {
    is_named = after.tally.entries.size > before.tally.entries.size
      and after.tally.entries.last() is some(entry)
      and entry.helpers.has(other)
    is_named == (other != head and before.mind(other).has_order() and after.mind(other).job is none)
  }
}

// The rest is what each turn has to keep, for those two rules to hold of a whole tick.

// No walker has come, gone or moved, and none has more work left in him but an unmasked impostor.
pub spec fn only_wears_down(before: Shift, after: Shift) -> Bool {
  every id: Int {
    if before.walkers.get(id) is some(was) {
      after.walkers.get(id) is some(now)
        and identical(now.position, was.position)
        and if was.effort_left <= 0 {
          now.role == was.role and now.effort_left <= 0
        } else {
          now.role == was.role or (was.role == :impostor and now.role == :gatecrasher)
        }
    } else {
      not after.walkers.has(id)
    }
  }
}

// Someone else's turn leaves a head alone, unless it finishes a duty that he has helped with.
pub spec fn stands_by(before: Shift, after: Shift, head: Head) -> Bool {
  (was, now) = (before.mind(head), after.mind(head))
  has_had_his_due(before, after, head)
    and (identical(now, was)
      or (charge(was) is some(id)
        and is_done(before, after, id)
        and (ticks_spent(was) > 0 or is_at(before, head, id))
        and is_thanked(was, now, head)
        and now.waking_left == was.waking_left
        and now.mood.history == was.mood.history))
}

// An order to a walker goes on until there's nothing left that he'll do, and counts only ticks
// spent at him.
pub spec fn keeps_at_it(before: Shift, after: Shift, head: Head) -> Bool {
  (was, now) = (before.mind(head), after.mind(head))
  id = charge(was) else return charge(now) is none
  if now.job is none {
    return (is_done(before, after, id) and is_thanked(was, now, head))
      or targets.nature(after, :walker(id)) is none
      or targets.refuses(before, head, :walker(id))
      or targets.refuses(after, head, :walker(id))
  }

  charge(now) == id
    and now.job?.lure == was.job?.lure
    and identical(now.mood, was.mood)
    and (ticks_spent(now) == ticks_spent(was)
      or (ticks_spent(now) > ticks_spent(was) and is_at(before, head, id)))
}

// No more heads are at any walker than were before, which holds until the dog moves.
pub spec fn no_team_grows(before: Shift, after: Shift) -> Bool {
  every id, _ in before.walkers {
    Head.all.count(head => is_at(after, head, id))
      <= Head.all.count(head => is_at(before, head, id))
  }
}
