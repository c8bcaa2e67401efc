// The whole animal: three heads that each strain toward something, and the body that they drag.
import ./body { Body }
import ./braid { Crossing, after_pass, after_passes, displaced, only_undoing_restores }
import ./cravings { Target }
import ./heads { Head }
import ./necks { Bearing, Necks, widest_bearing }
import ./settling { Settling }
import ./vector { Vector, polar, turn_between }

// A head's position is where its neck ends, and it can touch what's this near to there.
pub const head_length = 70.0

// A head stops this far short of its target, which puts its mouth there.
pub const stand_off = 48.0
const resting_reach = 105
const head_speed = 11

// Two heads that want nearly the same bearing stay side by side, and don't keep swapping.
const crossing_margin = 120

// A head with no `point` rests, even if he has a target.
pub data Aim { target: Target? = none, point: Vector? = none, strength: F64 = 0.0 }

data Pose { bearing: Bearing, reach: Int }

pub data Dog { body: Body = Body {}, necks: Necks = Necks(), settling: Settling = Settling() }

// Where the braid ends, and the free part of each neck begins.
pub fn Dog.knot(self) -> Vector {
  @body.shoulders + polar(@body.facing, F64(@necks.braid.length()))
}

pub fn Dog.direction(self, head: Head) -> F64 { @body.facing - F64(@necks.bearing(head)) / 1000.0 }

pub fn Dog.position(self, head: Head) -> Vector {
  @knot() + polar(@direction(head), F64(@necks.reach(head)))
}

pub fn Dog.touches(self, head: Head, point: Vector) -> Bool {
  @position(head).distance_to(point) <= head_length
}

// All that a tick may do to the record: each head in turn passes one other, whom he has settled
// with, or nobody.
pub spec fn does_not_flicker(before: Dog, after: Dog) -> Bool {
  any passed: [Head?; 3] {
    after.necks.braid.crossings == after_passes(before.necks.braid.crossings, passed)
      and settling.is_heeded(before.settling, after.settling, passed)
  }
}

// Takes one tick, given an aim for each head.
pub fn Dog.advance(edit self, aims: [Aim]) {
  claim only_undoing_restores(old @necks.braid, @necks.braid)
  claim does_not_flicker(old self, self)
  claim every head: Head { @settling.targets[Int(head)] == aims[Int(head)].target }

  var pull = Vector {}, gaze = Vector {}
  for head in Head.all {
    aim = aims[Int(head)]
    point = aim.point else continue
    pull += @strain(head, point) * aim.strength
    gaze += (point - @body.shoulders).with_length(aim.strength)
  }

  @body.drag(pull)
  @body.turn(gaze)
  @settling.advance([aims[0].target, aims[1].target, aims[2].target])
  poses = Head.all.map(head => @pose_for(head, aims[Int(head)]))
  spec start = old @necks.braid.crossings
  spec count = start.size
  spec var passed: [Head?; 3] = [none, none, none]
  for turn, head in Head.all {
    invariant @necks.braid.crossings == after_passes(start, passed)
    invariant every later in turn..3 { passed[later] is none }
    invariant settling.is_heeded(old @settling, @settling, passed)

    // The newest crossing can only be taken out by its top head, who has no turn left to redo it.
    invariant count == 0
      or @necks.braid.crossings.get(count - 1) != start[count - 1]
      or (@necks.braid.crossings.size >= count and @necks.braid.crossings[..count] == start)
    invariant if count > 0 and @necks.braid.crossings.get(count - 1) != start[count - 1] {
      Int(start[count - 1].over) < turn
    }

    spec before = @necks.braid
    @move_or_pass(head, poses)
    spec passed[turn] = displaced(before, @necks.braid, head)
  }
}

// Moves a head toward his pose, and notes any pass that he makes on the way.
fn Dog.move_or_pass(edit self, head: Head, poses: [Pose]) {
  spec before = old @necks.braid
  spec was = old @settling
  claim @necks.braid.crossings
    == after_pass(before.crossings, head, displaced(before, @necks.braid, head))
  claim @settling.targets == was.targets

  // He passes only a head that he has settled with, and that starts their count again.
  claim if displaced(before, @necks.braid, head) is some(other) {
    other != head and was.may_pass(head, other) and @settling == was.with_pass(head, other)
  } else {
    @settling == was
  }

  lane = @necks.braid.lane(head)
  @move(head, poses[Int(head)], @may_cross(head, poses))
  if @necks.braid.head_in(lane) is some(other) and other != head {
    @settling = @settling.with_pass(head, other)
  }
}

// How far a head is from the bearing that it takes up, for the newest crossing to come out.
spec fn swing_left(necks: Necks, head: Head) -> Int {
  newest = necks.braid.crossings.last() else return 0
  other = if head == newest.over {
    newest.under
  } else if head == newest.under {
    newest.over
  } else {
    head
  }

  (necks.bearing(head) - (necks.braid.lane(other) - 1) * 900).abs()
}

spec fn all_swing_left(necks: Necks) -> Int {
  swing_left(necks, :gobble) + swing_left(necks, :twig) + swing_left(necks, :doze)
}

// A crossing has come out, or the heads have less far to swing. Neither can go on for ever.
pub spec fn is_less_tangled(before: Necks, after: Necks) -> Bool {
  after.braid.crossings.size < before.braid.crossings.size
    or (after.braid.crossings == before.braid.crossings
      and all_swing_left(after) < all_swing_left(before))
}

// Takes one tick in which nobody pulls, and the newest crossing's top head goes back.
pub fn Dog.unbraid(edit self) {
  spec before = old @necks.braid.crossings
  claim @necks.braid.crossings == before or @necks.braid.crossings == before[..before.size - 1]
  claim if not before.is_empty() { is_less_tangled(old @necks, @necks) }

  @body.drag(Vector {})
  @settling = Settling()
  newest = @necks.braid.crossings.last() else return
  var lanes = Head.all.map(head => @necks.braid.lane(head))
  way = lanes[Int(newest.under)] - lanes[Int(newest.over)]
  lanes.swap(Int(newest.over), Int(newest.under))
  for turn, head in Head.all {
    invariant identical(@necks.braid, old @necks.braid)
    invariant every other: Head { swing_left(@necks, other) <= swing_left(old @necks, other) }
    invariant every other: Head {
      @necks.bearing(other) == old @necks.bearing(other)
        or swing_left(@necks, other) < swing_left(old @necks, other)
    }

    invariant every other: Head {
      if Int(other) >= turn { @necks.bearing(other) == old @necks.bearing(other) }
    }

    // If nobody has moved, it's because nobody could, and then the two have already met.
    invariant all_swing_left(@necks) < all_swing_left(old @necks) or every other: Head {
      if Int(other) < turn { is_stuck(old @necks, other, (lanes[Int(other)] - 1) * 900) }
    }

    @move(head, Pose { bearing: (lanes[Int(head)] - 1) * 900, reach: resting_reach }, false)
  }

  // Each of the two makes for the other's lane, so they're sure to meet.
  meeting = @necks.bearing(newest.under)
  if @necks.bearing(newest.over) == meeting and Bearing.of(meeting + way) is some(beyond) {
    @necks.swing(newest.over, beyond, true)
  }
}

// A head pulls only as far as it falls short, so one that has its target leaves the body alone.
fn Dog.strain(self, head: Head, point: Vector) -> Vector {
  gap = point - @position(head)
  gap.with_length(((gap.length() - stand_off - 6.0) / 14.0).clamp(0.0, 1.0))
}

fn Dog.pose_for(self, head: Head, aim: Aim) -> Pose {
  now = @necks.bearing(head)
  point = aim.point else return Pose { bearing: now, reach: resting_reach }
  offset = point - @knot()
  reach = max(offset.length() - stand_off, 30.0)

  // Heads that share a target spread out a little, each to its own side.
  elbow_room = F64(@necks.braid.lane(head) - 1) * 16.0 / max(reach, 60.0)
  angle = turn_between(offset.angle(), @body.facing) + elbow_room
  var bearing = (angle * 1000.0).to_int_clamped(-widest_bearing, widest_bearing)

  // For a target that's right behind the dog, a head stays on the side that it's already on. That's
  // judged from the shoulders, since a crossing moves the knot and changes the lanes.
  turn_needed = turn_between(@body.facing, (point - @body.shoulders).angle()).abs()
  is_behind = turn_needed * 1000.0 >= F64(widest_bearing)
  if is_behind and now != 0 { bearing = widest_bearing * now / now.abs() }
  Pose { bearing, reach: reach.to_int_clamped(0, 1000) }
}

// Necks cross when their heads want to be the other way round. The one that has further to go ends
// up on top, unless the other can undo a crossing by going first.
fn Dog.may_cross(self, head: Head, poses: [Pose]) -> Bool {
  mine = poses[Int(head)].bearing
  other = @necks.in_the_way(head, mine) else return false
  if not @settling.may_pass(head, other) { return false }
  theirs = poses[Int(other)].bearing
  way = @necks.braid.lane(other) - @necks.braid.lane(head)
  if (mine - theirs) * way < crossing_margin { return false }

  if @necks.braid.is_undone_by(Crossing { over: head, under: other }) { return true }
  meeting = @necks.bearing(other)
  is_going_back = @necks.braid.is_undone_by(Crossing { over: other, under: head })
    and (meeting - theirs) * way > 0
  not is_going_back and (mine - meeting).abs() >= (theirs - meeting).abs()
}

// Whether a head is at this bearing already, or is right up against a neck that's in the way.
spec fn is_stuck(necks: Necks, head: Head, wanted: Int) -> Bool {
  now = necks.bearing(head)
  now == wanted or any other: Head {
    necks.bearing(other) == now
      and necks.braid.lane(other) - necks.braid.lane(head) == if wanted > now { 1 } else { -1 }
  }
}

fn Dog.move(edit self, head: Head, pose: Pose, may_cross: Bool) {
  spec before = old @necks.braid
  claim @necks.braid.crossings
    == after_pass(before.crossings, head, displaced(before, @necks.braid, head))
  claim if not may_cross { identical(@necks.braid, before) }
  claim every other: Head {
    other == head or @necks.bearing(other) == old @necks.bearing(other)
  }

  // It swings toward its pose and never past it, and stays put only if it has to.
  spec from = old @necks.bearing(head)
  claim min(from, pose.bearing) <= @necks.bearing(head) <= max(from, pose.bearing)
  claim if @necks.bearing(head) == from { is_stuck(old @necks, head, pose.bearing) }

  reach = @necks.reach(head)
  swing_speed = head_speed * 1000 / max(reach, 140)
  @necks.swing(head, eased(@necks.bearing(head), pose.bearing, swing_speed), may_cross)
  @necks.stretch(head, eased(reach, pose.reach, head_speed))
}

// One tick's progress toward a goal, which slows as it gets near.
fn eased(from: Int, to: Int, top_speed: Int) -> Int {
  step = min((to - from).abs().ceil_div(3), top_speed)
  if to > from { from + step } else { from - step }
}
