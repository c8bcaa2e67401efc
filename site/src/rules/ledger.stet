// The books that the tally is proved against: each duty that has come up is either still open on
// the bank, or has one entry. None of this is built into the page.
import ./bank
import ./heads { Head }
import ./items { Item }
import ./nights { Cue }
import ./shift { Shift }
import ./tally { Duty, Entry }
import ./walkers { Walker }

pub spec fn is_owed(walker: Walker, duty: Duty) -> Bool {
  walker.effort_left > 0 and walker.role.duty == duty
}

// This doesn't use ItemKind's own column, so that a slip there can't change the claims too.
pub spec fn is_throw(item: Item) -> Bool { item.kind != :cake }

pub spec fn brings(cue: Cue, duty: Duty) -> Bool {
  match cue.entrance {
    :walker(walker) => is_owed(walker, duty)
    :item(item) => is_throw(item) and duty == :fetch
  }
}

pub spec fn still_open(shift: Shift, duty: Duty) -> Int {
  throws = if duty == :fetch { shift.items.by_id.values().count(is_throw) } else { 0 }
  throws + shift.walkers.values().count(walker => is_owed(walker, duty))
}

pub proof fn gone_or_staying(walkers: [Walker], duty: Duty) {
  claim walkers.count(walker => is_owed(walker, duty))
    == walkers.count(walker => walker.has_gone() and is_owed(walker, duty))
      + walkers.filter(walker => not walker.has_gone()).count(walker => is_owed(walker, duty))
}

// The timetable's duties so far, and a sneak for each impostor who has been sniffed.
pub spec fn come_up(shift: Shift, duty: Duty) -> Int {
  unmasked = if duty == :bark { shift.unmasked.size } else { 0 }
  unmasked + shift.timetable[..shift.next_cue.clamp(0, shift.timetable.size)].count(
    cue => brings(cue, duty)
  )
}

// Between two moments, no duty has been dropped, made up or tallied twice.
pub spec fn balances(before: Shift, after: Shift) -> Bool {
  every duty: Duty {
    after.tally.due(duty) + still_open(after, duty) - come_up(after, duty)
      == before.tally.due(duty) + still_open(before, duty) - come_up(before, duty)
  }
}

// The prover chains a tick's steps with this by itself.
pub proof fn still_balances(start: Shift, before: Shift, after: Shift) {
  about balances(start, before), balances(before, after)
  claim if balances(start, before) and balances(before, after) { balances(start, after) }
}

spec fn is_impostor(cue: Cue?) -> Bool {
  cue?.entrance is some(:walker(walker)) and walker.role == :impostor
}

// A walker's id is the number of his cue. Only an impostor is unmasked, and only once.
pub spec fn knows_who_is_who(shift: Shift) -> Bool {
  0 <= shift.next_cue <= shift.timetable.size
    and (every id, walker in shift.walkers {
      0 <= id < shift.next_cue
        and if walker.role == :impostor {
          is_impostor(shift.timetable.get(id)) and not shift.unmasked.has(id)
        }
    })
    and every i, id in shift.unmasked {
      0 <= id < shift.next_cue
        and is_impostor(shift.timetable.get(id))
        and not shift.unmasked[..i].has(id)
    }
}

// At the bell, what's still open is tallied where it lies.
pub spec fn is_in_order(shift: Shift) -> Bool {
  knows_who_is_who(shift) and every duty: Duty {
    shift.tally.due(duty) + (if shift.is_over() { 0 } else { still_open(shift, duty) })
      == come_up(shift, duty)
  }
}

// What a head's turn may add to the tally. He does a duty only if he can touch the ferry or the
// walker, and the only one that he can spoil is a bone that Gobble eats unasked.
pub spec fn has_earned(shift: Shift, head: Head, entry: Entry) -> Bool {
  if entry.done_by is none {
    return entry.duty == :fetch and head == :gobble and not shift.mind(head).has_order()
  }

  if entry.done_by != head { return false }
  if entry.duty == :fetch {
    return shift.dog.touches(head, bank.ferry)
      and shift.items.held(head) is some(item)
      and is_throw(item)
  }

  shift.mind(head).has_order()
    and shift.mind(head).job?.target is some(:walker(id))
    and shift.walkers.get(id) is some(walker)
    and is_owed(walker, entry.duty)
    and shift.dog.touches(head, walker.position)
}
