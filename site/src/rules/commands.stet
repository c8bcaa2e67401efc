// Turning what the player presses or points at into a target.
import ./cravings { Target }
import ./heads { Head }
import ./shift { Shift }
import ./tally { Duty }
import ./targets
import ./vector { Vector }

pub table Command | title: Str | shortcut: Str {
  sniff           | "Sniff"    | "s"
  bark            | "Bark"     | "b"
  fetch           | "Fetch"    | "f"
  treat           | "Treat"    | "t"
  pat             | "Pat"      | "p"
}

// How near to a thing the pointer has to be. It's generous, since things move and fingers are wide.
const pointing_radius = 60.0

data Chore { target: Target, ticks_left: Int }

// Where a command sends a head, or none if there's no such duty just now.
pub fn target_for(shift: Shift, head: Head, command: Command) -> Target? {
  match command {
    :sniff => most_urgent(shift, head, :sniff)
    :bark => most_urgent(shift, head, :bark)
    :fetch if shift.items.held_throw(head) is not none => :ferry
    :fetch => most_urgent(shift, head, :fetch)
    :treat => treat_for(shift, head)
    :pat => :pat
  }
}

// There's such a duty, and he isn't on strike against it.
pub fn can_give(shift: Shift, head: Head, command: Command) -> Bool {
  target_for(shift, head, command) is some(target) and not targets.refuses(shift, head, target)
}

// A head that's sent to a bone fetches it, and one that's sent to Orpheus barks, so those are no
// treat. Nor is anything that he'd refuse.
fn treat_for(shift: Shift, head: Head) -> Target? {
  treats = targets.choices(shift, head).filter(choice => {
    choice.lure is not :thing(:bone) | :lullaby and not targets.refuses(shift, head, choice.target)
  })

  cravings.favorite(head, treats, shift.items.held_id(head) is not none)?.target
}

// A head goes where he isn't needed only if no such duty is short of heads.
fn most_urgent(shift: Shift, head: Head, duty: Duty) -> Target? {
  chores(shift, duty)
    .min_by(chore => (is_taken(shift, head, chore.target), chore.ticks_left))?.target
}

// As many other heads as it needs have orders to it. A striker who's still waking may have one that
// he won't carry out.
fn is_taken(shift: Shift, head: Head, target: Target) -> Bool {
  sent = Head.all.count(other => {
    other != head
      and shift.mind(other).has_order()
      and shift.mind(other).job?.target == target
      and not targets.refuses(shift, other, target)
  })

  sent >= targets.heads_needed(shift, target)
}

fn chores(shift: Shift, duty: Duty) -> List<Chore> {
  var found = List<Chore>()
  for id, walker in shift.walkers {
    if walker.needs_attention() and walker.role.duty == duty {
      found.push(Chore { target: :walker(id), ticks_left: walker.ticks_left() })
    }
  }

  for id, item in shift.items.by_id {
    if duty == :fetch and item.kind.is_throw and shift.items.holder(id) is none {
      found.push(Chore { target: :item(id), ticks_left: item.flight_left + item.ground_left })
    }
  }

  found
}

// What's under the pointer, or else that spot of ground.
pub fn target_at(shift: Shift, head: Head, point: Vector) -> Target {
  var near = List<(Target, F64)>()
  for choice in targets.choices(shift, head) {
    position = targets.position(shift, choice.target) else continue
    is_in_mouth = choice.target is :item(id) and shift.items.holder(id) is not none
    distance = position.distance_to(point)
    is_near = distance <= pointing_radius or sticks_out_to(shift, choice.target, point - position)
    if is_near and not is_in_mouth { near.push((choice.target, distance)) }
  }

  // A sneak who's walking past the cushion is likelier to be meant than the cushion is.
  best = near.min_by(
    ((target, distance)) => (target is not :item(_) | :walker(_), distance.to_int_clamped())
  )
  best?.0 else :spot(point.x.to_int_clamped(0, 960), point.y.to_int_clamped(0, 720))
}

// Rough boxes round whatever is painted beyond `pointing_radius`: Charon's boat, the cushion's
// tassels, a walker's badge and Heracles's club. These have to follow any change to the art.
fn sticks_out_to(shift: Shift, target: Target, offset: Vector) -> Bool {
  (left, right, top, bottom) = match target {
    :ferry => (-135.0, 30.0, -75.0, 105.0)
    :cushion => (-57.0, 57.0, -21.0, 33.0)
    :walker(id) if shift.walkers.get(id)?.role == :heracles => (-58.0, 58.0, -103.0, 0.0)
    :walker(_) => (-19.0, 19.0, -79.0, 0.0)
    else => return false
  }

  left <= offset.x <= right and top <= offset.y <= bottom
}

// The nearest head to the pointer, unless it's far off or nearer to something that a head could be
// sent to. Another head's face may be in front of it, which picking.pressed_head allows for.
pub fn nearest_head(shift: Shift, point: Vector) -> Head? {
  nearest =
    try Head.all.min_by(head => shift.dog.position(head).distance_to(point).to_int_clamped())
  distance = shift.dog.position(nearest).distance_to(point)
  target = target_at(shift, nearest, point)
  if target is :item(_) | :walker(_) and targets.position(shift, target) is some(position) {
    if position.distance_to(point) + 16.0 < distance { return none }
  }

  if distance <= pointing_radius { nearest } else { none }
}
