// What's drawn over the picture to explain it: reach, orders, progress, feelings and peace.
import browser
import ../rules/heads { Head }
import ../rules/mind { Mind }
import ../rules/shift { Shift }
import ../rules/targets
import ../rules/vector { Vector }
import ../rules/walkers { Walker }
import ./brush { Brush, coordinates, cream, glaze, head_color, pink, wine, xy }
import ./props

// What the player is about to do. `aimed_at` is where a click, or letting go, would send the head,
// unless he refuses.
pub data Focus { head: Head, aimed_at: Vector?, is_refused: Bool, is_dragging: Bool }

const heart = "M0 8C-14-2-6-12 0-4C6-12 14-2 0 8Z"

// A circle on the ground shows how far the chosen head's neck goes.
pub fn paint_reach(brush: Brush, shift: Shift, head: Head) {
  radius = F64(shift.dog.necks.braid.free_length(head))
  knot = shift.dog.knot()
  brush.at(knot, () => brush.dot(cream, 0.0, 0.0, radius), opacity: 0.1)
  brush.at(knot, () => brush.ring(head_color(head), 2.5, Vector {}, radius), opacity: 0.7)
}

pub fn paint_order(brush: Brush, shift: Shift, head: Head, seconds: F64) {
  job = shift.mind(head).job else return
  if not job.is_ordered or shift.mind(head).activity is not :reaching | :waking { return }
  goal = targets.position(shift, job.target) else return
  leash(brush, head, shift.dog.position(head), goal, seconds)
  target_ring(brush, head, goal, 42.0 + 4.0 * F64(Int(head)))
}

pub fn paint_focus(brush: Brush, shift: Shift, focus: Focus, seconds: F64) {
  position = shift.dog.position(focus.head)
  brush.at(position, () => {
    brush.dot(head_color(focus.head), 0.0, 0.0, 44.0 + 2.0 * (seconds * 6.0).sin())
  }, opacity: 0.55)

  goal = focus.aimed_at else return
  if focus.is_refused { return }
  if focus.is_dragging { leash(brush, focus.head, position, goal, seconds) }
  target_ring(brush, focus.head, goal, 38.0)
}

// A target that the head would refuse is struck through.
pub fn paint_refusal(brush: Brush, focus: Focus) {
  goal = focus.aimed_at else return
  if not focus.is_refused { return }
  brush.at(goal, () => {
    for (color, width) in [(cream, 10.0), (wine, 6.0)] {
      brush.ring(color, width, Vector {}, 38.0)
      brush.stroke(color, width, "M-27-27L27 27")
    }
  })
}

fn leash(brush: Brush, head: Head, from: Vector, to: Vector, seconds: F64) {
  line = "M{coordinates(from)}L{coordinates(to - (to - from).limited_to(44.0))}"
  brush.pen.set_line_dash([1, 14])
  brush.pen.line_dash_offset = -seconds * 40.0
  brush.stroke(glaze, 9.0, line)
  brush.stroke(head_color(head), 6.0, line)
  brush.pen.set_line_dash(List<Int>())
}

fn target_ring(brush: Brush, head: Head, center: Vector, radius: F64) {
  brush.ring(glaze, 6.0, center, radius)
  brush.ring(head_color(head), 3.5, center, radius)
}

pub fn badge_center(walker: Walker) -> Vector {
  walker.position - xy(0.0, if walker.role == :heracles { 84.0 } else { 60.0 })
}

// A badge says what a walker needs, and fills up as he gets it.
pub fn paint_badge(brush: Brush, walker: Walker) {
  if not walker.needs_attention() { return }
  center = badge_center(walker)
  is_sneak = walker.role.duty == :bark
  brush.dot(if is_sneak { wine } else { glaze }, center.x, center.y, 13.0)
  brush.write(cream, 19.0, if is_sneak { "!" } else { "?" }, center + xy(0.0, 1.0))
  progress = 1.0 - F64(walker.effort_left) / F64(walker.role.effort)
  if progress > 0.0 { brush.ring(cream, 5.0, center, 16.0, share: progress) }
}

// `position` is the head's, and `origin` is where his words rise from.
pub fn paint_feelings(brush: Brush, mind: Mind, position: Vector, origin: Vector, seconds: F64) {
  rise = seconds.floor_mod(1.0)
  brush.at(
    origin + xy(26.0 + 12.0 * rise, -36.0 - 30.0 * rise),
    () => match mind.activity {
      :napping => brush.write(cream, 22.0, "Z", Vector {}, edge: glaze)
      :basking => brush.outlined(pink, glaze, heart)
      :barking => brush.write(cream, 20.0, "WOOF!", Vector {}, edge: glaze)
      :sniffing => brush.write(cream, 16.0, "snf snf", Vector {}, edge: glaze)
      else => return
    },
    size: 1.0 + 0.5 * rise,
    opacity: 2.5 - 2.5 * rise,
  )

  if mind.mood.is_sulking() {
    brush.at(position - xy(0.0, 62.0), () => rain_cloud(brush, rise))
  }
}

// An olive branch floats down to a head who has just been appeased, and stays with him a moment.
pub fn paint_offering(brush: Brush, shift: Shift, head: Head) {
  news = shift.news.last_where(it => it.event == :appeased(head)) else return
  age = F64(shift.tick - news.tick) / 120.0
  fall_left = max(1.0 - 5.0 * age, 0.0)
  brush.at(
    shift.dog.position(head) + xy(0.0, 52.0 - 110.0 * fall_left),
    () => props.paint_olive_branch(brush),
    angle: 0.2 + 0.8 * fall_left,
    size: 1.2,
    opacity: 4.0 - 4.0 * age,
  )
}

fn rain_cloud(brush: Brush, fallen: F64) {
  brush.stroke("#cfe0ff", 2.5, "M-10 {8.0 + 12.0 * fallen}v5m10-8v5m10-2v5")
  brush.outlined("#5d5560", glaze, "M-15 8A8 8 0 0 1-13-7A11 11 0 0 1 8-9A9 9 0 0 1 15 8Z")
}
