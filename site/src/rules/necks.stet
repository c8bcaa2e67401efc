// Where each head is, measured from the end of the braid. A head can only be moved through this
// file, so it can neither outreach its neck nor pass another head without the braid knowing.
import ./braid { Braid, Crossing, after_pass, displaced }
import ./heads { Head }

// A bearing is an angle from straight ahead, in thousandths of a radian. The gap behind the dog
// keeps a head from getting to the other side of its neighbors by going round the back.
pub const widest_bearing = 2850
pub type Bearing = Int where -widest_bearing <= it <= widest_bearing

pub type Necks { pub readonly braid: Braid, bearings: [Bearing; 3], reaches: [Int; 3] }
  // No head reaches beyond the free length of its neck.
  claim every head: Head { 0 <= @reaches[Int(head)] <= @braid.free_length(head) }
  // The heads always fan out in the order that the braid's record gives.
  claim every first: Head {
    every second: Head {
      if @braid.lane(first) < @braid.lane(second) {
        @bearings[Int(first)] <= @bearings[Int(second)]
      }
    }
  }

// The heads start fanned out in the braid's order, as far as it lets them.
pub fn Necks.new(braid: Braid = Braid()) -> Necks {
  Necks {
    braid,
    bearings: [
      800 * (braid.lane(:gobble) - 1),
      800 * (braid.lane(:twig) - 1),
      800 * (braid.lane(:doze) - 1),
    ],
    reaches: [
      min(110, braid.free_length(:gobble)), min(110, braid.free_length(:twig)),
      min(110, braid.free_length(:doze)),
    ],
  }
}

pub fn Necks.bearing(self, head: Head) -> Bearing { @bearings[Int(head)] }

pub fn Necks.reach(self, head: Head) -> Int {
  claim 0 <= result <= @braid.free_length(head)

  @reaches[Int(head)]
}

pub fn Necks.stretch(edit self, head: Head, wanted: Int) {
  claim @reach(head) == max(0, min(wanted, @braid.free_length(head)))
  claim identical(@braid, old @braid) and @bearings == old @bearings

  @reaches[Int(head)] = wanted.clamp(0, @braid.free_length(head))
}

// The head that this one would have to pass first, to get to that bearing.
pub fn Necks.in_the_way(self, head: Head, wanted: Bearing) -> Head? {
  lane = @braid.lane(head)
  if @braid.head_in(lane + 1) is some(next) and @bearing(next) < wanted { return next }
  if @braid.head_in(lane - 1) is some(next) and @bearing(next) > wanted { return next }
  none
}

// Swings a head as far as the next neck in its way. If `may_cross`, it also climbs over that neck,
// so that another swing can go further.
pub fn Necks.swing(edit self, head: Head, wanted: Bearing, may_cross: Bool) {
  spec before = old @braid.crossings
  claim if old @in_the_way(head, wanted) is none { @bearing(head) == wanted }
  claim if not may_cross { @braid.crossings == before }
  claim every other: Head { other == head or @bearing(other) == old @bearing(other) }

  // It stops at the neck that's in its way, and that's the only one that it may pass.
  claim if old @in_the_way(head, wanted) is some(next) { @bearing(head) == old @bearing(next) }
  claim if displaced(old @braid, @braid, head) is some(next) {
    old @in_the_way(head, wanted) == next
  }

  claim @braid.crossings == after_pass(before, head, displaced(old @braid, @braid, head))

  // Nothing stops a head that may cross from undoing the newest crossing.
  claim if may_cross
      and old @in_the_way(head, wanted) is some(under)
      and before.last() == (Crossing { over: head, under }) {
    @braid.crossings == before[..before.size - 1]
  }

  // No neck gets any length back unless the newest crossing has been undone.
  claim every other: Head {
    if @braid.free_length(other) > old @braid.free_length(other) {
      before.size > 0 and @braid.crossings == before[..before.size - 1]
    }
  }

  neighbor = @in_the_way(head, wanted) else {
    @bearings[Int(head)] = wanted
    return
  }

  @bearings[Int(head)] = @bearings[Int(neighbor)]
  if may_cross and @braid.cross(Crossing { over: head, under: neighbor }) {
    @reaches = [
      min(@reaches[0], @braid.free_length(:gobble)),
      min(@reaches[1], @braid.free_length(:twig)),
      min(@reaches[2], @braid.free_length(:doze)),
    ]
  }
}
