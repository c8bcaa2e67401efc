// What's proved of one head's turn in a tick. None of this is built into the page.
import ./heads { Head }
import ./ledger
import ./shift { Shift }
import ./strikes
import ./targets
import ./teamwork
import ./tick_rules { keeps_his_own }

// The rules that hold of a turn, and of each part of one. work.stet claims them of three nested
// functions, since they're quicker to prove a function at a time.
pub spec fn hold(before: Shift, after: Shift, head: Head) -> Bool {
  leaves_the_others_alone(before, after, head)
    and shares_walkers_fairly(before, after, head)
    and keeps_the_books(before, after, head)
    and strikes.hold(before, after)
    and targets.has_nothing_new(before, after)
}

// It's no other head's turn, though a helper may be thanked.
spec fn leaves_the_others_alone(before: Shift, after: Shift, head: Head) -> Bool {
  every other: Head {
    other == head
      or (teamwork.stands_by(before, after, other) and keeps_his_own(before, after, other))
  }
}

spec fn shares_walkers_fairly(before: Shift, after: Shift, head: Head) -> Bool {
  teamwork.has_had_his_due(before, after, head)
    and teamwork.keeps_at_it(before, after, head)
    and teamwork.only_wears_down(before, after)
    and teamwork.heracles_takes_two(before, after)
    and teamwork.tallies_helpers(before, after, head)
}

// He settles one duty at most, which is then no longer open.
spec fn keeps_the_books(before: Shift, after: Shift, head: Head) -> Bool {
  ledger.balances(before, after)
    and is_own_work(before, after, head)
    and if ledger.knows_who_is_who(before) { ledger.knows_who_is_who(after) }
}

// The tally has one more entry at most, which this head has earned.
spec fn is_own_work(before: Shift, after: Shift, head: Head) -> Bool {
  after.tally == before.tally
    or (after.tally.entries.last() is some(entry)
      and after.tally.entries == before.tally.entries + [entry]
      and ledger.has_earned(before, head, entry))
}

// Neither the dog nor the clock has moved.
pub spec fn moves_nothing(before: Shift, after: Shift) -> Bool {
  identical(after, Shift {
    ..before,
    minds: after.minds,
    items: after.items,
    walkers: after.walkers,
    tally: after.tally,
    news: after.news,
    unmasked: after.unmasked,
  })
}

pub spec fn is_cheered_only_by_finishing(before: Shift, after: Shift, head: Head) -> Bool {
  (was, now) = (before.mind(head), after.mind(head))
  now.mood.history == was.mood.history
    and (identical(now.mood, was.mood) or (was.has_order() and now.job is none))
}

// He's left with no job only by using something up at once.
pub spec fn goes_for_his_favorite(before: Shift, after: Shift, head: Head) -> Bool {
  job = after.mind(head).job else return after.items.by_id.size == before.items.by_id.size - 1
  not job.is_ordered
    and targets.is_favorite(before, head, job.target)
    and targets.lure(before, head, job.target) == job.lure
}

// If a striker's order has become one that he refuses, it just ends.
pub spec fn drops_an_order_he_refuses(before: Shift, after: Shift, head: Head) -> Bool {
  (was, now) = (before.mind(head), after.mind(head))
  if was.job is some(job)
      and was.is_carrying_out(job.target)
      and targets.refuses(before, head, job.target) {
    identical(after, Shift { ..before, minds: after.minds })
      and now.job is none
      and identical(now.mood, was.mood)
  }
}
