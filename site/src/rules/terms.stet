// What a week adds to one of its nights. A single shift has none of it.
import json { Json }
import ./heads { Head }
import ./tally { Duty }

// A peace offering costs the same during a night as at the stall.
pub const peace_price = 25

pub data Lesson { head: Head, duty: Duty }
pub Lesson is Json

// `opening_purse` is none if there are no wages, and then Unbraid is free.
pub data Terms { opening_purse: Int? = none, strikers: List<Head> = [], lessons: List<Lesson> = [] }

// A head who strikes refuses the work that he's best at.
pub table trade(head: Head) -> Duty {
  :gobble => :sniff
  :twig   => :fetch
  :doze   => :bark
}

pub fn Terms.is_refused(self, head: Head, duty: Duty) -> Bool {
  @strikers.has(head) and duty == trade(head)
}

// Gobble has the best nose, and Doze, who hates being disturbed, has the worst bark. A lesson makes
// another head as good.
pub fn Terms.is_skilled(self, head: Head, duty: Duty) -> Bool {
  duty == trade(head) or @lessons.has(Lesson { head, duty })
}
