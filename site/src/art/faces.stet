// A head in profile, facing right, with the end of its neck at the origin.
import ../rules/heads { Head }
import ../rules/mind { Activity }
import ../rules/vector { Vector }
import ./brush { Brush, cream, glaze, head_color, pink, wine, xy }

pub data Face { head: Head, activity: Activity, is_mouth_full: Bool = false, is_sad: Bool = false }

table skull(head: Head) -> Str {
  :gobble => "M-19 0C-19-18-5-24 8-22C17-21 21-15 25-13L40-12C50-11 51 3 43 5L16 7C12 24-19 23-19 0Z"
  :twig   => "M-15 0C-15-15-4-21 8-19C16-18 20-12 25-10L48-7C54-6 54 2 48 3L14 6C10 17-15 18-15 0Z"
  :doze   => "M-16 0C-16-16-4-21 8-20C16-19 20-13 25-11L44-8C52-6 51 6 44 8C34 12 22 11 14 8C8 19-16 18-16 0Z"
}

// The rough edge of each skull, with its ears or cap. These have to follow any change to the art.
table silhouette(head: Head) -> [(Int, Int)] {
  :gobble => [(-20, 0), (-25, -17), (-20, -26), (-11, -30), (-3, -28), (3, -24), (12, -23), (26, -14), (44, -13), (50, -7), (49, 2), (44, 6), (17, 8), (10, 18), (-3, 20), (-15, 14)]
  :twig   => [(-16, 0), (-14, -13), (-11, -45), (-7, -45), (2, -25), (6, -42), (9, -42), (13, -19), (26, -11), (43, -10), (50, -12), (55, -7), (53, 2), (48, 4), (15, 7), (9, 14), (-2, 15), (-12, 11)]
  :doze   => [(-17, 0), (-19, -10), (-24, -18), (-30, -17), (-32, -9), (-39, -9), (-42, -15), (-35, -22), (-26, -32), (-11, -38), (3, -34), (15, -22), (26, -12), (46, -12), (51, -3), (46, 9), (28, 12), (14, 10), (2, 16), (-1, 26), (-7, 29), (-15, 23)]
}

// The jaw and the tongue are measured from the hinge.
const hinge = xy(6.0, 6.0)
const jaw_edge = [(-6, 2), (20, -14), (23, -5), (31, -8), (36, 1), (31, 9), (2, 12)]
const tongue_edge = [(21, 8), (29, 8), (28, 14), (22, 14)]

// Whether `paint_face` paints over this point, give or take a few units.
pub fn covers(face: Face, seconds: F64, point: Vector) -> Bool {
  from_hinge = (point - hinge).rotated(-gape(face, seconds))
  encloses(silhouette(face.head), point)
    or encloses(jaw_edge, from_hinge)
    or (is_panting(face) and encloses(tongue_edge, from_hinge))
}

// A line from a point inside a shape crosses its edge an odd number of times.
fn encloses(corners: [(Int, Int)], point: Vector) -> Bool {
  var is_inside = false
  for i, corner in corners {
    next = corners[(i + 1) % corners.size]
    (from, to) = (xy(F64(corner.0), F64(corner.1)), xy(F64(next.0), F64(next.1)))
    if (from.y > point.y) == (to.y > point.y) { continue }
    crossing = from.toward(to, (point.y - from.y) / (to.y - from.y))
    if crossing.x > point.x { is_inside = not is_inside }
  }

  is_inside
}

pub fn paint_face(brush: Brush, face: Face, seconds: F64) {
  color = head_color(face.head)
  brush.at(hinge, () => jaw(brush, face, seconds), angle: gape(face, seconds))
  brush.outlined(glaze, color, skull(face.head))
  twitch = if face.activity == :sniffing { 1.5 * (seconds * 30.0).sin() } else { 0.0 }
  nose = if face.head == :twig { 49.0 } else { 44.0 }
  brush.oval(color, nose, -7.0, 5.5 + twitch, 4.5 + twitch)
  eye(brush, face, seconds)
  match face.head {
    :gobble =>
      brush.outlined(color, glaze, "M3-21C-4-33-20-30-24-18C-24-9-19-3-14-3C-8-6-3-13 3-21Z")
    :twig => pricked_ears(brush, seconds)
    :doze => nightcap(brush, seconds)
  }
}

// How far the jaw hangs open, in radians.
fn gape(face: Face, seconds: F64) -> F64 {
  match face.activity {
    :barking => 0.45 + 0.35 * (seconds * 22.0).sin()
    :eating => 0.3 + 0.2 * (seconds * 16.0).sin()
    :waking => 0.8
    _ if face.is_mouth_full => 0.22
    :napping | :sniffing => 0.0
    else => if face.head == :doze or face.is_sad {
      0.05
    } else {
      0.28 + 0.05 * (seconds * 11.0).sin()
    }
  }
}

fn jaw(brush: Brush, face: Face, seconds: F64) {
  brush.fill(wine, "M0 0L20-14L22 0Z")
  brush.fill(cream, "M27-1l3-8l3 8ZM19-1l2.5-5l2.5 5Z")
  brush.outlined(glaze, head_color(face.head), "M0-1H34C37 3 33 8 27 8L2 11C-6 10-6 1 0-1Z")
  if is_panting(face) {
    brush.stroke(pink, 7.0, "M12-3Q25-4 25 {9.0 + 2.5 * (seconds * 11.0).sin()}")
  }
}

fn is_panting(face: Face) -> Bool {
  is_eager = face.activity is :resting | :reaching | :begging
  is_eager and face.head != :doze and not face.is_mouth_full and not face.is_sad
}

fn eye(brush: Brush, face: Face, seconds: F64) {
  is_blinking = (seconds + 1.3 * F64(Int(face.head))).floor_mod(3.7) < 0.12
  if is_blinking or face.activity is :napping | :eating | :waking {
    brush.stroke(cream, 2.2, "M6-9Q12-3 18-8")
    return
  }

  brush.dot(cream, 12.0, -9.0, 6.5)
  brush.dot(glaze, 14.0, -8.5, if face.activity == :begging { 4.4 } else { 3.2 })
  if face.activity == :barking {
    brush.fill(glaze, "M4-17H15L21-8Z")
  } else if face.is_sad {
    brush.fill(glaze, "M3-7L4-17H19Z")
    brush.fill("#cfe0ff", "M10-2C4 7 16 7 10-2Z")
  } else if face.head == :doze {
    brush.fill(head_color(:doze), "M5-9A7 7 0 0 1 19-9Z")
  }
}

fn pricked_ears(brush: Brush, seconds: F64) {
  brush.at(xy(-2.0, -15.0), () => {
    brush.outlined(glaze, head_color(:twig), "M2-2L9-26L13-2Z")
    brush.outlined(glaze, head_color(:twig), "M-10 2L-7-29L6-2Z")
    brush.fill(head_color(:twig), "M-6-2L-5.500-18L1-4Z")
  }, angle: 0.08 * (seconds * 7.0).sin())
}

fn nightcap(brush: Brush, seconds: F64) {
  brush.outlined(
    glaze,
    head_color(:doze),
    "M-2-10C-14-12-17 8-14 22C-11 30-1 28 0 19C1 8 3-4-2-10Z",
  )
  tip = -14.0 + 2.0 * (seconds * 2.0).sin()
  brush.outlined(head_color(:doze), glaze, "M12-20C4-42-26-44-36 {tip}C-28-22-22-22-16-9Z")
  brush.stroke(cream, 5.5, "M12-21Q-3-21-16-9")
  brush.dot(cream, -36.0, tip, 5.0)
}
