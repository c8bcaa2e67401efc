// What's proved of a head who's on strike. It's worded without the code's own test for a refusal,
// so that a slip there can't hide. None of this is built into the page.
import ./heads { Head }
import ./mind { Activity }
import ./shift { Shift }
import ./tally { Duty }

spec fn credits(shift: Shift, head: Head, duty: Duty) -> Int {
  shift.tally.entries.count(entry => entry.done_by == head and entry.duty == duty)
}

spec fn stays_off(before: Shift, after: Shift, head: Head, activity: Activity, duty: Duty) -> Bool {
  (before.mind(head).activity == activity or after.mind(head).activity != activity)
    and credits(after, head, duty) == credits(before, head, duty)
}

spec fn picks_up_no_throw(before: Shift, after: Shift, head: Head) -> Bool {
  id = after.items.held_id(head) else return true
  before.items.held_id(head) == id or after.items.by_id.get(id)?.kind == :cake
}

// Between two moments, a striking Gobble hasn't begun to sniff or been credited with it, and nor
// has a striking Doze with barking. A striking Twig who had an order hasn't picked up a throw.
pub spec fn hold(before: Shift, after: Shift) -> Bool {
  strikers = before.terms.strikers
  (if strikers.has(:gobble) { stays_off(before, after, :gobble, :sniffing, :sniff) })
    and (if strikers.has(:doze) { stays_off(before, after, :doze, :barking, :bark) })
    and if strikers.has(:twig) and before.mind(:twig).has_order() {
      picks_up_no_throw(before, after, :twig)
    }
}

pub spec fn credits_nobody(before: Shift, after: Shift) -> Bool {
  every head: Head {
    every duty: Duty { credits(after, head, duty) == credits(before, head, duty) }
  }
}
