// The shades and the sneaks. Each is drawn facing right, with its middle at the origin.
import ../rules/walkers { Role, Walker }
import ./brush { Brush, clay, cream, glaze, head_color, wine, xy }

pub fn paint_walker(brush: Brush, walker: Walker, seconds: F64) {
  next = walker.route.first() else return
  step = (walker.walked * 0.16).sin()
  is_cowering = walker.frozen_ticks > 0 and walker.role.duty == :bark
  shiver = if is_cowering { 2.0 * (seconds * 50.0).sin() } else { 0.0 }

  // Everyone fades in at the start of the way, and out at its end.
  to_go = if walker.route.size == 1 { walker.position.distance_to(next) } else { 100.0 }
  brush.at(
    walker.position + xy(shiver, 0.0),
    () => figure(brush, walker, step, seconds),
    size: if walker.role == :heracles { 1.35 } else { 1.0 },
    side: if next.x < walker.position.x { -1.0 } else { 1.0 },
    opacity: min(walker.walked + 4.0, to_go) / 20.0,
  )
}

fn figure(brush: Brush, walker: Walker, step: F64, seconds: F64) {
  match walker.role {
    :shade => brush.at(xy(0.0, 3.0 * step), () => shade(brush, walker.needs_attention(), seconds))
    :impostor => {
      // His feet give him away, to anyone who's looking.
      legs(brush, step * 0.6)
      brush.at(xy(0.0, -4.0), () => shade(brush, true, 0.0))
    }
    else => mortal(brush, walker.role, step, seconds)
  }
}

fn shade(brush: Brush, is_waiting: Bool, seconds: F64) {
  hem = 4.0 * (seconds * 5.0).sin()
  sheet = "M-17-16C-17-42 18-42 18-16C18 0 20 14 17 26Q11 {20.0 + hem} 6 27Q0 {20.0 - hem} -6 27Q-13 {20.0 + hem} -24 27C-17 14-17 0-17-16Z"
  if is_waiting {
    brush.outlined(cream, glaze, sheet)
    for x in [1.0, 11.0] { brush.oval(glaze, x, -19.0, 2.6, 4.2) }
    brush.oval(glaze, 6.0, -7.0, 2.4, 3.0)
  } else {
    brush.fill("rgb(251 238 210 / 0.5)", sheet)
    brush.stroke(glaze, 1.8, "M-2-18q3-4 6 0M8-18q3-4 6 0M2-10q4 4 8 0")
  }
}

fn legs(brush: Brush, step: F64) {
  for swing in [step, -step] {
    knee = "{4.0 + 9.0 * swing} {22.0 - 4.0 * max(swing, 0.0)}"
    brush.stroke(glaze, 6.0, "M-2 8L{knee}L{-2.0 + 13.0 * swing} 38h7")
  }
}

fn mortal(brush: Brush, role: Role, step: F64, seconds: F64) {
  burden(brush, role)
  legs(brush, step)
  brush.outlined(wine, glaze, "M-5-19H11L7-2L12 14H-14L-7-2Z")
  brush.stroke(cream, 2.0, "M-12 11H10M-6-2H6")
  brush.stroke(glaze, 5.0, "M5-15L15-6L24-14")
  brush.fill(glaze, "M-2-29A9.5 9.5 0 0 1 17-31L21-26L17-24Q16-18 8-18Q-2-19-2-29Z")
  brush.oval(cream, 12.0, -30.0, 3.0, 2.0)
  emblem(brush, role, seconds)
}

// What's carried on the back.
fn burden(brush: Brush, role: Role) {
  match role {
    :robber => brush.outlined(cream, glaze, "M0-20C-12-38-36-24-30-6C-24 8-4 2 0-20Z")
    :gatecrasher =>
      brush.outlined(cream, glaze, "M0-20C-16-26-26-14-38-16L-31-7L-36 2L-25 3L-24 12L-6 0Z")
    :psyche => {
      brush.outlined(cream, glaze, "M-3-12C-14-50-46-34-24-12C-40 2-18 14-3-12Z")
      brush.dot(wine, -20.0, -25.0, 4.0)
    }
    :sisyphus => {
      brush.outlined(glaze, cream, "M-2-18C4-44-22-56-36-42C-50-26-32-4-14-8Z")
      brush.stroke(clay, 1.5, "M-32-36l8 5l-2 9M-18-42l5 8")
    }
    :heracles => brush.outlined(head_color(:gobble), glaze, "M4-34C-20-30-14 0-24 20L-8 8Z")
    else => return
  }
}

// What's worn on the head, or held in front.
fn emblem(brush: Brush, role: Role, seconds: F64) {
  match role {
    :robber => brush.outlined(wine, glaze, "M-3-32Q4-54 17-35Z")
    :psyche => brush.dot(glaze, -4.0, -35.0, 6.0)
    :orpheus => {
      brush.stroke(cream, 1.2, "M27-28V-6M31-28V-5M35-28V-6")
      brush.stroke(head_color(:gobble), 3.5, "M20-35C27-30 17-6 31-4C45-6 35-30 42-35M22-28H40")
      rise = (seconds * 0.8).floor_mod(1.0)
      brush.at(xy(42.0 + 10.0 * rise, -40.0 - 26.0 * rise), () => {
        brush.oval(head_color(:doze), -3.0, 6.0, 5.0, 4.0)
        brush.stroke(head_color(:doze), 2.5, "M1 6V-10q7 2 7 8")
      }, opacity: 2.0 - 2.0 * rise)
    }
    :heracles => {
      brush.outlined(head_color(:gobble), glaze, "M-5-24C-10-44 10-48 21-37L8-34L4-22Z")
      brush.outlined(glaze, cream, "M21-10L28-44C30-54 43-50 39-40L26-8Z")
    }
    else => return
  }
}
