// Two heads who have just passed each other stay that way round for a while, unless either gets a
// new target. A crossing moves the knot, which can make a near target seem to change sides, so they
// might otherwise go back at once.
import ./cravings { Target }
import ./heads { Head }

const settling_ticks = 90

pub type Settling {
  // Each head's target at the last tick.
  pub readonly targets: [Target?; 3] = [none, none, none],
  // Each pair has the place of the head who isn't in it.
  ticks_since: [Int?; 3] = [none, none, none],
}

pub fn Settling.new() -> Settling { Settling {} }

fn place_of(first: Head, second: Head) -> Int {
  proved require first != second

  3 - Int(first) - Int(second)
}

// This is none if the two haven't passed each other since they got their present targets.
pub fn Settling.ticks_since_pass(self, first: Head, second: Head) -> Int? {
  proved require first != second

  @ticks_since[place_of(first, second)]
}

pub fn Settling.may_pass(self, first: Head, second: Head) -> Bool {
  proved require first != second

  if @ticks_since_pass(first, second) is some(ticks) { ticks > settling_ticks } else { true }
}

pub fn Settling.with_pass(take self, first: Head, second: Head) -> Settling {
  proved require first != second

  @ticks_since[place_of(first, second)] = 0
  self
}

// Takes one tick, given each head's target.
pub fn Settling.advance(edit self, targets: [Target?; 3]) {
  claim @targets == targets and is_heeded(old self, self, [none, none, none])

  for (first, second) in [(Head.gobble, Head.twig), (:gobble, :doze), (:twig, :doze)] {
    are_kept = [first, second].all(head => targets[Int(head)] == @targets[Int(head)])
    edit since = @ticks_since[place_of(first, second)]
    since = if are_kept and since is some(ticks) { ticks + 1 } else { none }
  }

  @targets = targets
}

// Over a tick in which each head passed the one in `passed`, or nobody, every pair's count is
// right, and no two who have kept their targets passed each other within 90 ticks of the last time.
// That figure is written out, so that a slip in the constant can't change the claims too.
pub spec fn is_heeded(before: Settling, after: Settling, passed: [Head?; 3]) -> Bool {
  every first: Head {
    every second: Head {
      if first != second {
        passes = Int(passed[Int(first)] == second) + Int(passed[Int(second)] == first)
        count = after.ticks_since_pass(first, second)
        are_kept = after.targets[Int(first)] == before.targets[Int(first)]
          and after.targets[Int(second)] == before.targets[Int(second)]
        if are_kept and before.ticks_since_pass(first, second) is some(ticks) {
          if passes == 0 { count == ticks + 1 } else { passes == 1 and ticks >= 90 and count == 0 }
        } else {
          if passes == 0 { count is none } else { passes == 1 and count == 0 }
        }
      }
    }
  }
}
