// The record of how the necks have crossed, and how much of each that leaves free.
import json { Json }
import ./heads { Head }

pub const neck_length = 270
pub const max_crossings = 6

// Each crossing makes the braid this much longer. The neck that only runs alongside loses that
// much, and the two that wind round each other lose twice as much.
pub const crossing_length = 18

pub data Crossing { over: Head, under: Head }
pub Crossing is Json

// A head's lane is its place in the row that leaves the braid, from 0 to 2.
pub type Braid { pub readonly crossings: List<Crossing>, lanes: [Int; 3] }
  claim @crossings.size <= max_crossings
  claim every head: Head { 0 <= @lanes[Int(head)] <= 2 }
  claim @lanes[0] != @lanes[1] and @lanes[1] != @lanes[2] and @lanes[0] != @lanes[2]
  // The record alone accounts for the order of the heads.
  claim every head: Head { @lanes[Int(head)] == lane_after(@crossings, head) }
  // Each crossing was between two heads that were side by side at the time.
  claim every i, crossing in @crossings {
    (lane_after(@crossings[..i], crossing.over) - lane_after(@crossings[..i], crossing.under)).abs()
      == 1
  }
  // The same pass twice running would have undone itself.
  claim every i in 1..@crossings.size { @crossings[i - 1] != @crossings[i] }

spec fn lane_after(crossings: [Crossing], head: Head) -> Int {
  last = crossings.last() else return Int(head)
  earlier = crossings[..crossings.size - 1]
  if head == last.over { return lane_after(earlier, last.under) }
  if head == last.under { return lane_after(earlier, last.over) }
  lane_after(earlier, head)
}

// What a record becomes when `over` passes another head, or nobody. Going back undoes the newest
// crossing, and any other pass is added at the end.
pub spec fn after_pass(record: [Crossing], over: Head, passed: Head?) -> [Crossing] {
  under = passed else return record
  crossing = Crossing { over, under }
  if record.last() == crossing { record[..record.size - 1] } else { record + [crossing] }
}

// `passed` has the head that each one passes, in the order of their turns.
pub spec fn after_passes(record: [Crossing], passed: [Head?; 3]) -> [Crossing] {
  after_pass(after_pass(after_pass(record, :gobble, passed[0]), :twig, passed[1]), :doze, passed[2])
}

// No neck gets any length back while the newest crossing is still in its place.
pub spec fn only_undoing_restores(before: Braid, after: Braid) -> Bool {
  count = before.crossings.size
  is_in_place = count == 0 or after.crossings.get(count - 1) == before.crossings[count - 1]
  every head: Head {
    if is_in_place { after.free_length(head) <= before.free_length(head) }
  }
}

// The head whose lane this one has taken, if it has left its own.
pub spec fn displaced(before: Braid, after: Braid, head: Head) -> Head? {
  if after.lane(head) == before.lane(head) { none } else { before.head_in(after.lane(head)) }
}

pub fn Braid.new() -> Braid {
  claim result.crossings.is_empty()

  Braid { crossings: [], lanes: [0, 1, 2] }
}

// A braid is saved as its record, and is read by crossing the necks again.
pub Braid is StandIn {
  fn stand_in(self) -> List<Crossing> { copy @crossings }

  fn from_stand_in(take crossings: List<Crossing>) -> Braid? { Braid.of(crossings) }
}

// This is none for a record that no heads could have made.
fn Braid.of(record: [Crossing]) -> Braid? {
  claim if result is some(braid) { braid.crossings == record }
  claim every made: Braid {
    if made.crossings == record { result == made }
  }

  var braid = Braid()
  for i, crossing in record {
    invariant braid.crossings == record[..i]

    are_neighbors = (braid.lane(crossing.over) - braid.lane(crossing.under)).abs() == 1
    if not are_neighbors or braid.is_undone_by(crossing) or not braid.cross(crossing) {
      return none
    }
  }

  braid
}

pub fn Braid.lane(self, head: Head) -> Int { @lanes[Int(head)] }

pub fn Braid.head_in(self, lane: Int) -> Head? {
  claim every head: Head { (result == head) == (@lane(head) == lane) }

  Head.all.first_where(head => @lane(head) == lane)
}

pub fn Braid.length(self) -> Int { @crossings.size * crossing_length }

pub fn Braid.is_full(self) -> Bool { @crossings.size == max_crossings }

// What a crossing takes off a head's free length. The figures are written out, so that a slip in
// the constants above can't change the claims along with the code.
pub spec fn cost(crossing: Crossing, head: Head) -> Int {
  if head == crossing.over or head == crossing.under { 36 } else { 18 }
}

pub fn Braid.free_length(self, head: Head) -> Int {
  claim result == 270 - @crossings.sum(crossing => cost(crossing, head))
  claim if @crossings.is_empty() { result == neck_length }

  // No tangle strangles a head, and none lets it reach further from the shoulders than before.
  claim 50 < result <= neck_length - @length()

  neck_length - @length() - crossing_length * @crossings.count(crossing => crossing.has(head))
}

fn Crossing.has(self, head: Head) -> Bool { @over == head or @under == head }

// Only the newest crossing can be undone, and only by its top head going back. If the one beneath
// climbs over instead, the two necks twist further.
pub fn Braid.is_undone_by(self, crossing: Crossing) -> Bool { @crossings.last() == crossing }

// Passes one head over its neighbor. Returns false if the braid is too tight for that.
pub fn Braid.cross(edit self, crossing: Crossing) -> Bool {
  proved require (@lane(crossing.over) - @lane(crossing.under)).abs() == 1
  spec before = old self
  spec count = before.crossings.size
  spec is_undoing = count > 0 and before.crossings[count - 1] == crossing
  claim result == (is_undoing or count < 6)
  claim if not result { identical(self, before) }
  claim if is_undoing { @crossings == before.crossings[..count - 1] }
  claim if result and not is_undoing { @crossings == before.crossings + [crossing] }
  claim if result {
    @lane(crossing.over) == before.lane(crossing.under)
      and @lane(crossing.under) == before.lane(crossing.over)
  }

  claim every head: Head {
    if is_undoing {
      @free_length(head) > before.free_length(head)
    } else if result {
      @free_length(head) < before.free_length(head)
    }
  }

  // Undoing a crossing gives back just what it cost.
  claim every head: Head {
    lost = before.free_length(head) - @free_length(head)
    if result {
      lost == if is_undoing { -cost(crossing, head) } else { cost(crossing, head) }
    }
  }

  if @is_undone_by(crossing) {
    _ = @crossings.pop()
  } else if @is_full() {
    return false
  } else {
    @crossings.push(crossing)
  }

  @lanes.swap(Int(crossing.over), Int(crossing.under))
  true
}
