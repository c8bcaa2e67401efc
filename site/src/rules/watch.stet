// The shift that the page holds. It can be read from anywhere but changed only here, so the claims
// below hold whatever the controls do, in whatever order.
import ./braid { only_undoing_restores }
import ./cravings { Target }
import ./heads { Head }
import ./ledger
import ./nights { Night }
import ./shift { Shift }
import ./strikes
import ./terms { Terms }
import ./week { Week }

// `week` is none for a single shift. Otherwise it's the week at this night's stall, which is where
// giving up leads back to.
pub type Watch { pub readonly shift: Shift, pub readonly week: Week? = none }
  // Each duty is tallied once, and by the bell that's every duty on the timetable.
  claim ledger.is_in_order(@shift)
  claim every cue in @shift.timetable { cue.tick <= @shift.night.ticks() }
  claim if @shift.is_over() { @shift.next_cue == @shift.timetable.size }
  claim every head: Head { @shift.mind(head).makes_sense() }
  // The report's averages count the start, and every second since.
  claim @shift.tick >= 0
    and every head: Head { @shift.mind(head).mood.history.size == @shift.tick / 60 + 1 }
  // In a week, the purse is 5, plus the week's duties done, less what Unbraid and the stall took.
  // It's never below zero. A single shift has no purse, strikes or lessons.
  claim @shift.is_solvent()
  claim if @week is some(week) {
    done = week.worked.sum(it => Int(it.done)) + @shift.tally.all_done()
    unbraided = week.worked.sum(it => Int(it.unbraided)) + @shift.unbraided
    appeased = Head.all.count(it => week.strikers.has(it) and not @shift.terms.strikers.has(it))
    week.coming() is not none
      and @shift.purse() == 5 + done - unbraided - week.spent_at_stall - 25 * appeased
      and (every head in @shift.terms.strikers { week.strikers.has(head) })
      and @shift.terms.lessons == week.lessons
  } else {
    @shift.terms == Terms {}
  }
  // A striking head never does what he refuses under orders, and only peace ends his strike.
  claim every method { strikes.hold(old @shift, @shift) }
  claim every method except [make_peace] {
    identical(@shift.terms, old @shift.terms) and identical(@week, old @week)
  }
  // Nothing rewrites the tally or the timetable, and only undoing gives a neck its length back.
  claim every method {
    @shift.tally.extends(old @shift.tally)
      and identical(@shift.timetable, old @shift.timetable)
      and only_undoing_restores(old @shift.dog.necks.braid, @shift.dog.necks.braid)
  }
  // Only a tick moves the dog, or counts toward two heads' settling.
  claim every method except [advance] { identical(@shift.dog, old @shift.dog) }
  // Giving an order lifts no mood. Only a tick can.
  claim every method except [advance] {
    every head: Head {
      identical(@shift.mind(head).mood, old @shift.mind(head).mood)
    }
  }
  // Once a head is waking, nothing but the clock changes how long he has left.
  claim every method {
    every head: Head {
      left = old @shift.mind(head).waking_left
      if left > 0 {
        @shift.mind(head).waking_left == left - (@shift.tick - old @shift.tick)
      }
    }
  }

pub fn Watch.new(night: Night, seed: Int) -> Watch { Watch { shift: Shift(night, seed) } }

// The week's coming night, or none if it has ended.
pub fn Watch.in_week(week: Week) -> Watch? {
  claim (result is none) == (week.coming() is none)
  claim if result is some(watch) {
    watch.week == week and watch.shift.dog.necks.braid.crossings == week.braid.crossings
  }

  claim if result is some(watch) { watch.shift.terms.strikers == week.strikers }

  Watch { shift: try week.open_night(), week }
}

// What the week has become, once the bell has gone.
pub fn Watch.week_after(self) -> Week? {
  claim (result is not none) == (@week is not none and @shift.is_over())
  claim if result is some(after) {
    after.purse() == @shift.purse() and after.braid.crossings == @shift.dog.necks.braid.crossings
  }

  if not @shift.is_over() { return none }
  var after = try @week
  after.close_night(@shift)
  after
}

pub fn Watch.order(edit self, head: Head, target: Target) -> Bool { @shift.order(head, target) }

pub fn Watch.start_unbraiding(edit self) { @shift.start_unbraiding() }

// The week takes the offering too, as if it had been bought at the stall, if its own purse covers
// it. One that needs tonight's wages waits for the bell with them, or giving up the night would
// leave the purse below zero.
pub fn Watch.make_peace(edit self, head: Head) {
  claim identical(@shift.minds, old @shift.minds) and identical(@shift.items, old @shift.items)

  spec is_sold = old @shift.can_make_peace(head)
  claim every other: Head {
    @shift.terms.strikers.has(other)
      == (old @shift.terms.strikers.has(other) and not (is_sold and other == head))
  }

  // Giving up leads back to a stall that has paid for this peace and has it, or else has neither.
  claim (@week is none) == (old @week is none)
  claim if old @week is some(was) and @week is some(now) {
    if is_sold and was.purse() >= 25 {
      now.purse() == was.purse() - 25
        and (every other: Head {
          now.strikers.has(other) == (was.strikers.has(other) and other != head)
        })
        and (now.worked, now.moods, now.lessons, now.braid)
          == (was.worked, was.moods, was.lessons, was.braid)
    } else {
      identical(now, was)
    }
  }

  if @shift.make_peace(head) and edit @week is some(week) { week.buy(head, :peace) }
}

pub fn Watch.advance(edit self) { @shift.advance() }
