// The dog: his body, the braid, and a neck and a face for each head.
import browser
import math { pi }
import ../rules/body { Body }
import ../rules/braid { Braid, crossing_length }
import ../rules/dog { Dog }
import ../rules/heads { Head }
import ../rules/shift { Shift }
import ../rules/vector { Vector, polar }
import ./brush { Brush, clay, coordinates, cream, glaze, head_color, wine, xy }
import ./faces { Face, paint_face }
import ./props
import ./puppet { Puppet }

const lane_width = 15.0
const head_size = 1.12
const torso = "M24-4C24-30-6-34-30-27C-56-20-74-27-98-25C-128-22-128 16-106 22C-88 26-76 14-58 20C-36 30-20 40 0 35C16 30 24 14 24-4Z"

pub fn paint_body(brush: Brush, body: Body, side: F64, seconds: F64) {
  effort = min(body.velocity.length() / 1.5, 1.0)
  brush.at(body.shoulders, () => {
    brush.oval("rgb(60 20 5 / 0.25)", -48.0, 72.0, 88.0, 11.0)
    leg(brush, -2.0, -7.0, body.stride + pi, effort)
    leg(brush, -90.0, -16.0, body.stride, effort)
    brush.at(
      xy(0.0, 0.0),
      () => {
        tail(brush, seconds)
        brush.fill(glaze, torso)
      },
      angle: 0.06 * effort * body.stride.sin(),
    )
    leg(brush, -16.0, -7.0, body.stride, effort)
    leg(brush, -104.0, -16.0, body.stride + pi, effort)
    brush.stroke(
      clay,
      1.6,
      "M-92-12C-76-6-78 12-92 22M-30-8C-36 4-34 16-26 26M-46-8q-4 10 0 20M-55-8q-4 9 0 17M-64-8q-3 7 0 14",
    )
  }, side: side)
}

fn leg(brush: Brush, hip: F64, bend: F64, phase: F64, effort: F64) {
  paw = xy(hip + 22.0 * effort * phase.sin(), 68.0 - 12.0 * effort * max(phase.cos(), 0.0))
  knee = xy((hip + paw.x) / 2.0 + bend * 0.6, paw.y - 26.0)
  brush.stroke(glaze, 19.0, "M{hip} 8L{coordinates(knee.toward(xy(hip, 8.0), 0.3))}")
  brush.stroke(glaze, 11.0, "M{hip} 8L{coordinates(knee)}L{coordinates(paw)}h9")
}

// As in the old pictures, his tail is a snake. It wags all the same.
fn tail(brush: Brush, seconds: F64) {
  brush.at(xy(-114.0, -12.0), () => {
    brush.stroke(glaze, 8.0, "M0 0C-30-4-30-26-16-34C-4-42-8-56-20-56")
    brush.stroke(wine, 1.8, "M-32-56h-9l-4-3m4 3l-4 3")
    brush.oval(glaze, -24.0, -56.0, 11.0, 7.0)
    brush.dot(cream, -26.0, -58.0, 2.0)
  }, angle: 0.22 * (seconds * 8.0).sin())
}

pub fn paint_necks(brush: Brush, dog: Dog, seconds: F64) {
  for head in Head.all { strand(brush, head, free_neck(dog, head, seconds)) }
  brush.at(dog.body.shoulders, () => {
    paint_braid(brush, dog.necks.braid, F64(crossing_length))
    paint_collar(brush)
  }, angle: dog.body.facing)
}

pub fn paint_collar(brush: Brush) {
  brush.stroke(glaze, 17.0, "M-5-23V23")
  brush.stroke(wine, 12.0, "M-5-23V23")
  for y in [-20.0, -7.0, 7.0, 20.0] { brush.dot(cream, -5.0, y, 2.6) }
}

// Paints the crossings from left to right, oldest first, each `pitch` long.
pub fn paint_braid(brush: Brush, braid: Braid, pitch: F64) {
  var offsets = Head.all.map(head => lane_offset(Int(head)))
  for i, crossing in braid.crossings {
    before = copy offsets
    offsets.swap(Int(crossing.over), Int(crossing.under))
    left = F64(i) * pitch
    middle = left + pitch / 2.0
    for head in Head.all.sorted_by(it => it == crossing.over) {
      (from, to) = (before[Int(head)], offsets[Int(head)])
      strand(brush, head, "M{left} {from}C{middle} {from} {middle} {to} {left + pitch} {to}")
    }
  }
}

pub fn lane_offset(lane: Int) -> F64 { F64(1 - lane) * lane_width }

pub fn strand(brush: Brush, head: Head, shape: Str) {
  // The stripe has round ends, so that it covers the seam between one piece and the next.
  brush.pen.line_cap = :butt
  brush.stroke(glaze, 17.0, shape)
  brush.pen.line_cap = :round
  brush.stroke(head_color(head), 8.0, shape)
}

// A neck with length to spare ripples, and one at full stretch is taut.
fn free_neck(dog: Dog, head: Head, seconds: F64) -> Text {
  facing = dog.body.facing
  start = dog.knot() + polar(facing + pi / 2.0, lane_offset(dog.necks.braid.lane(head)))
  end = dog.position(head)
  reach = F64(dog.necks.reach(head))
  slack = F64(dog.necks.braid.free_length(head)) - reach
  ripple = min(slack * 0.4, reach * 0.16) * (seconds * 2.4 + 2.0 * F64(Int(head))).sin()
  leaving = start + polar(facing, min(reach * 0.4, 44.0))
  bend = facing + 0.75 * (dog.direction(head) - facing)
  arriving = start + polar(bend, reach * 0.55) + polar(bend + pi / 2.0, ripple)
  "M{coordinates(start)}C{coordinates(leaving)} {coordinates(arriving)} {coordinates(end)}"
}

// The picked head goes in front, so that it can be dragged out of any pile.
pub fn back_to_front(picked: Head?) -> List<Head> {
  claim result == match picked {
    some(:gobble) => [Head.twig, :doze, :gobble]
    some(:twig) => [Head.gobble, :doze, :twig]
    else => [Head.gobble, :twig, :doze]
  }

  front = picked else return Head.all
  Head.all.filter(head => head != front) + [front]
}

pub fn paint_head(brush: Brush, shift: Shift, puppet: Puppet, head: Head, seconds: F64) {
  brush.at(
    shift.dog.position(head),
    () => {
      if shift.items.held(head) is some(item) {
        brush.at(xy(40.0, 13.0), () => props.paint_thing(brush, item.kind), angle: -0.9, size: 0.9)
      }

      paint_face(brush, face_of(shift, head), seconds)
    },
    angle: tilt(puppet, head),
    size: head_size,
    side: puppet.head_sides[Int(head)],
  )
}

// Whether this head's face is painted over a point on the bank. It undoes `paint_head`'s placing.
pub fn face_covers(shift: Shift, puppet: Puppet, head: Head, point: Vector) -> Bool {
  offset = (point - shift.dog.position(head)) * (1.0 / head_size)
  unmirrored = xy(offset.x / puppet.head_sides[Int(head)], offset.y)
  faces.covers(face_of(shift, head), shift.seconds(), unmirrored.rotated(-tilt(puppet, head)))
}

fn face_of(shift: Shift, head: Head) -> Face {
  mind = shift.mind(head)
  is_mouth_full = shift.items.held(head) is not none
  Face { head, activity: mind.activity, is_mouth_full, is_sad: mind.mood.is_sulking() }
}

fn tilt(puppet: Puppet, head: Head) -> F64 {
  gaze = puppet.gazes[Int(head)]
  0.75 * gaze.y.atan2(gaze.x.abs())
}
