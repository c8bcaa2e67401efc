// What's proved of a tick, by subject. Each rule compares the shift before it with the shift after,
// and Shift.advance claims them all. None of this is built into the page.
import ./dog { Aim }
import ./heads { Head }
import ./shift { Shift }
import ./strikes
import ./targets

// The clock and the timetable.

pub spec fn keeps_the_nights_terms(before: Shift, after: Shift) -> Bool {
  after.night == before.night
    and identical(after.timetable, before.timetable)
    and identical(after.terms, before.terms)
}

pub spec fn has_all_that_is_due(shift: Shift) -> Bool {
  if shift.timetable.get(shift.next_cue) is some(cue) { cue.tick > shift.tick }
}

// The necks.

// Two heads who keep their targets never flicker between crossed and uncrossed.
pub spec fn crosses_without_flicker(before: Shift, after: Shift) -> Bool {
  dog.does_not_flicker(before.dog, after.dog) and every head: Head {
    after.dog.settling.targets[Int(head)] == after.mind(head).job?.target
  }
}

// Unbraiding makes no crossing, and takes out only the newest.
pub spec fn unbraids_newest_first(before: Shift, after: Shift) -> Bool {
  (was, now) = (before.dog.necks.braid.crossings, after.dog.necks.braid.crossings)
  now == was or (not was.is_empty() and now == was[..was.size - 1])
}

// It never gets stuck, and it goes on until the last crossing is out or the purse is empty.
pub spec fn unbraids_to_the_end(before: Shift, after: Shift) -> Bool {
  (was, now) = (before.dog.necks, after.dog.necks)
  after.is_unbraiding == (not now.braid.crossings.is_empty() and after.can_afford_unbraiding())
    and (was.braid.crossings.is_empty() or dog.is_less_tangled(was, now))
}

// The purse.

// Each crossing that Unbraid takes out is charged for, and no other is.
pub spec fn charges_only_for_unbraid(before: Shift, after: Shift) -> Bool {
  taken_out = before.dog.necks.braid.crossings.size - after.dog.necks.braid.crossings.size
  after.unbraided == before.unbraided + if before.is_unbraiding { taken_out } else { 0 }
}

// The heads.

// A tick takes just one off each waking head's wait, whatever else happens in it.
pub spec fn shortens_each_waking(before: Shift, after: Shift) -> Bool {
  every head: Head {
    after.mind(head).waking_left == max(before.mind(head).waking_left - 1, 0)
  }
}

// Until his wait is over, a head doesn't work, and keeps his order for later.
pub spec fn waking_heads_sit_out(before: Shift, after: Shift) -> Bool {
  every head: Head {
    if before.mind(head).is_waking() { sits_out(before, after, head) }
  }
}

pub spec fn waking_heads_do_not_pull(before: Shift, aims: [Aim]) -> Bool {
  aims.size == 3 and every head: Head {
    if before.mind(head).is_waking() { aims[Int(head)].point is none }
  }
}

// This head's job, mouth and share of the tally are as they were.
pub spec fn sits_out(before: Shift, after: Shift, head: Head) -> Bool {
  after.mind(head).job == before.mind(head).job
    and after.mind(head).activity == before.mind(head).activity
    and keeps_his_own(before, after, head)
}

// His mouth and his share of the tally are as they were.
pub spec fn keeps_his_own(before: Shift, after: Shift, head: Head) -> Bool {
  after.items.held_id(head) == before.items.held_id(head)
    and after.tally.done_by(head) == before.tally.done_by(head)
}

pub spec fn all_have_had_turns(before: Shift, after: Shift) -> Bool {
  every head: Head { has_had_turn(before, after, head) }
}

// An idle head has chosen a target, and a wait for an order is a tick shorter.
pub spec fn has_had_turn(before: Shift, after: Shift, head: Head) -> Bool {
  mind = before.mind(head)
  if mind.pause_left > 0 { return after.mind(head).pause_left == mind.pause_left - 1 }
  if mind.is_idle() and not mind.is_waking() {
    targets.has_chosen(before, after, head)
  } else {
    true
  }
}

pub spec fn minds_still_make_sense(before: Shift, after: Shift) -> Bool {
  every head: Head {
    if before.mind(head).makes_sense() { after.mind(head).makes_sense() }
  }
}

// Only finishing an order lifts a mood, and each mood is read once a second for the report.
pub spec fn moods_move_on(before: Shift, after: Shift) -> Bool {
  every head: Head {
    (was, now) = (before.mind(head), after.mind(head))
    (if now.mood.is_above(was.mood) { was.has_order() and now.job is none })
      and now.mood.history.size == was.mood.history.size + Int(after.tick % 60 == 0)
  }
}

// The rest carries those rules from the heads' turns to the end of the tick.

// Each step that follows the turns keeps this.
pub spec fn leaves_the_heads_alone(before: Shift, after: Shift) -> Bool {
  (every head: Head {
    sits_out(before, after, head) and after.mind(head).pause_left == before.mind(head).pause_left
  })
    and after.tally.all_done() == before.tally.all_done()
    and strikes.credits_nobody(before, after)
    and targets.has_nothing_new(before, after)
}

// The prover uses these after each such step by itself, so the tick needn't cite them.
pub proof fn turns_stand(start: Shift, before: Shift, after: Shift) {
  about all_have_had_turns(start, before), leaves_the_heads_alone(before, after)
  claim if all_have_had_turns(start, before) and leaves_the_heads_alone(before, after) {
    all_have_had_turns(start, after)
  }
}

pub proof fn sitting_out_stands(start: Shift, before: Shift, after: Shift) {
  about waking_heads_sit_out(start, before), leaves_the_heads_alone(before, after)
  claim if waking_heads_sit_out(start, before) and leaves_the_heads_alone(before, after) {
    waking_heads_sit_out(start, after)
  }
}

pub proof fn strikes_stand(start: Shift, before: Shift, after: Shift) {
  about strikes.hold(start, before), leaves_the_heads_alone(before, after)
  claim if strikes.hold(start, before) and leaves_the_heads_alone(before, after) {
    strikes.hold(start, after)
  }
}
