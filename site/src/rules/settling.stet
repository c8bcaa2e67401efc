// Two heads who have just passed each other stay that way round for a while, unless either gets a
// new target. A crossing moves the knot, which can make a near target seem to change sides, so they
// might otherwise go back at once.
import ./cravings { Target }
import ./heads { Head }

const settling_ticks = 90

pub type Settling {
  // Each head's target at the last tick.
  pub readonly targets: [Target?; 3] = [none, none, none],
  // Each pair has the place of the head who isn't in it.
  ticks_since: [Int?; 3] = [none, none, none],
}

pub fn Settling.new() -> Settling { Settling {} }

fn place_of(first: Head, second: Head) -> Int {
  proved require first != second

  3 - Int(first) - Int(second)
}

// This is none if the two haven't passed each other since they got their present targets.
pub fn Settling.ticks_since_pass(self, first: Head, second: Head) -> Int? {
  proved require first != second

  @ticks_since[place_of(first, second)]
}

pub fn Settling.may_pass(self, first: Head, second: Head) -> Bool {
  proved require first != second

  if @ticks_since_pass(first, second) is some(ticks) { ticks > settling_ticks } else { true }
}

pub fn Settling.note_pass(edit self, first: Head, second: Head) {
  proved require first != second

  @ticks_since[place_of(first, second)] = 0
}

// Takes one tick, given each head's target.
pub fn Settling.advance(edit self, targets: [Target?; 3]) {
  for (first, second) in [(Head.gobble, Head.twig), (:gobble, :doze), (:twig, :doze)] {
    are_kept = [first, second].all(head => targets[Int(head)] == @targets[Int(head)])
    edit since = @ticks_since[place_of(first, second)]
    since = if are_kept and since is some(ticks) { ticks + 1 } else { none }
  }

  @targets = targets
}
