// Presses on the dog in all sorts of poses, compared with what a player would see there.
import ./art/puppet { Puppet }
import ./rules/commands
import ./rules/cravings { Target }
import ./rules/heads { Head }
import ./rules/shift { Shift }
import ./rules/vector { Vector, polar }

// There are few places, so that the heads often pile up.
table Place | target: Target {
  cushion   | :cushion
  dish      | :dish
  ferry     | :ferry
  gate      | :spot(860, 400)
}

type Errands = List<[Place; 3]> where 1 <= it.size <= 3

// Points that are well inside each face as art/faces paints it: the cheek, throat, eye, muzzle and
// nose, and then the ears or the cap.
fn features(head: Head) -> List<(F64, F64)> {
  [(-8.0, -4.0), (0.0, 10.0), (12.0, -9.0), (28.0, -2.0), (44.0, -6.0)] + match head {
    :gobble => [(-14.0, -20.0)]
    :twig => [(-6.0, -34.0), (6.0, -30.0)]
    :doze => [(-7.0, 20.0), (-6.0, -28.0), (-24.0, -27.0), (-36.0, -14.0)]
  }
}

// However wide the jaw hangs, no part of a face is this far from all of its features and its chin.
const margin = 21.0
const chin = (26.0, 22.0)

fn on_bank(shift: Shift, puppet: Puppet, head: Head, feature: (F64, F64)) -> Vector {
  gaze = puppet.gazes[Int(head)]
  flat = Vector { x: feature.0, y: feature.1 }
  tilted = polar(flat.angle() + 0.75 * gaze.y.atan2(gaze.x.abs()), 1.12 * flat.length())
  shift.dog.position(head) + Vector { ..tilted, x: tilted.x * puppet.head_sides[Int(head)] }
}

fn is_clear_of(shift: Shift, puppet: Puppet, head: Head, point: Vector) -> Bool {
  (features(head) + [chin]).all(it => on_bank(shift, puppet, head, it).distance_to(point) > margin)
}

fn expect_pick(shift: Shift, puppet: Puppet, picked: Head, point: Vector, seen: Head?) {
  is_a_pick = commands.nearest_head(shift, point) is not none
  expect pressed_head(shift, puppet, picked, point) == if is_a_pick { seen } else { none }
}

fn press_all_over(shift: Shift, puppet: Puppet, picked: Head) {
  front_to_back = [picked] + [Head.doze, :twig, :gobble].filter(head => head != picked)
  for depth, head in front_to_back {
    for feature in features(head) {
      point = on_bank(shift, puppet, head, feature)
      if front_to_back[..depth].all(other => is_clear_of(shift, puppet, other, point)) {
        expect_pick(shift, puppet, picked, point, head)
      }
    }

    // Off every face, it's the nearest head.
    for step in 0..8 {
      point = shift.dog.position(head) + polar(F64(step) * 0.8, 50.0)
      if Head.all.all(other => is_clear_of(shift, puppet, other, point)) {
        nearest = Head.all.min_by(it => shift.dog.position(it).distance_to(point).to_int_clamped())
        expect_pick(shift, puppet, picked, point, nearest)
      }
    }
  }
}

test "wherever the heads are, a press picks the face that shows, or else the nearest head" (
  errands: Errands,
  picked: Head,
) {
  var shift = Shift(:first, 1), puppet = Puppet {}
  for errand in errands {
    for head in Head.all { expect shift.order(head, errand[Int(head)].target) }
    for tick in 1..=120 {
      shift.advance()
      puppet.follow(shift)
      if tick % 15 == 0 { press_all_over(shift, puppet, picked) }
    }
  }
}
