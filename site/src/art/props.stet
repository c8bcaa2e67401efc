// The ferry, and the things that get thrown.
import math { pi }
import ../rules/items { Item, ItemKind, flight_ticks, ground_ticks }
import ./brush { Brush, clay, cream, dark_clay, glaze, head_color, wine, xy }

// Each is drawn lying across the origin.
pub fn paint_thing(brush: Brush, kind: ItemKind) {
  match kind {
    :stick => {
      branch = "M-27 5L-4-1L27-3M2-1L14-14"
      brush.stroke(cream, 9.5, branch)
      brush.stroke("#4a2511", 6.5, branch)
      brush.outlined(head_color(:twig), glaze, "M14-14Q14-27 28-25Q27-13 14-14Z")
    }
    :oar => brush.outlined("#4a2511", cream, "M-38-3H8Q16-10 38-8V8Q16 10 8 3H-38Z")
    :bone => brush.outlined(
      cream,
      glaze,
      "M-14-4H14A6.5 6.5 0 1 1 23 0A6.5 6.5 0 1 1 14 4H-14A6.5 6.5 0 1 1-23 0A6.5 6.5 0 1 1-14-4Z",
    )
    :sandal => {
      brush.outlined(cream, glaze, "M-22 0C-22-11-8-7 0-9C28-17 30 14 2 9C-8 7-22 11-22 0Z")
      brush.stroke(wine, 3.5, "M-3-8L15 0L-3 8M-14-7V7")
    }
    :skull => {
      brush.outlined(cream, glaze, "M-8 16V9C-24 2-16-18 0-18S24 2 8 9V16Z")
      for x in [-6.0, 6.0] { brush.dot(glaze, x, -1.0, 4.2) }
      brush.stroke(glaze, 1.6, "M-3 11v5M3 11v5M0 5v1")
    }
    :cake => {
      brush.outlined(cream, glaze, "M-18-5V9Q0 19 18 9V-5Z")
      brush.outlined(
        head_color(:gobble),
        glaze,
        "M-19-5C-19-16 19-16 19-5C19 6 13 0 10 3C8 11 2 10 1 3C-6 0-8 9-12 2C-16 0-19 2-19-5Z",
      )
      brush.dot(wine, 0.0, -10.0, 4.0)
    }
  }
}

// A peace offering.
pub fn paint_olive_branch(brush: Brush) {
  brush.stroke(cream, 3.5, "M-44-6Q0-8 42-30")
  for i in 0..4 {
    stem = xy(-26.0 + 19.0 * F64(i), -8.0 - 1.9 * F64(i * i))
    for angle in [-1.1, 0.1] {
      brush.at(
        stem,
        () => brush.outlined(head_color(:twig), glaze, "M0 0Q12-9 28 0Q12 7 0 0Z"),
        angle: angle - 0.15 * F64(i),
      )
    }
  }
}

// Something that's in the air or on the ground. A ring counts down the time until it sinks.
pub fn paint_loose_item(brush: Brush, item: Item) {
  landing = item.position
  if item.flight_left > 0 {
    flown = 1.0 - F64(item.flight_left) / F64(flight_ticks)
    brush.oval(
      "rgb(60 20 5 / 0.3)",
      landing.x,
      landing.y + 10.0,
      8.0 + 16.0 * flown,
      3.0 + 5.0 * flown,
    )
    place = item.thrown_from.toward(landing, flown) - xy(0.0, 150.0 * (pi * flown).sin())
    brush.at(place, () => paint_thing(brush, item.kind), angle: 4.0 * pi * flown)
    return
  }

  time_left = F64(item.ground_left) / F64(ground_ticks)
  if item.kind.is_throw {
    brush.ring(if time_left < 0.3 { wine } else { cream }, 3.0, landing, 35.0, share: time_left)
  }

  brush.at(landing, () => paint_thing(brush, item.kind), opacity: time_left * 20.0)
}

// `swing` runs from 1, as Charon lets go of a throw, down to 0.
pub fn paint_ferry(brush: Brush, swing: F64, seconds: F64) {
  brush.at(xy(84.0, 404.0 + 2.5 * (seconds * 1.6).sin()), () => {
    brush.stroke(cream, 4.0, "M-20-122L-42 44")
    paint_charon(brush, swing, clay, glaze)
    brush.outlined(
      clay,
      glaze,
      "M-76-44C-60-46-66-10-44-8H46C64-10 62-30 74-38C78 0 60 26 34 26H-34C-66 26-62-20-76-44Z",
    )
    brush.stroke(dark_clay, 3.0, "M-48 2H34M-40 13H30")
    brush.outlined(cream, glaze, "M38 6Q48-4 59 2Q50 12 38 6Z")
    brush.dot(glaze, 49.0, 4.0, 3.0)
  }, angle: 0.03 * (seconds * 1.1).sin())
}

// He's painted in clay against the river, and in glaze against the bank.
pub fn paint_charon(brush: Brush, swing: F64, color: Str, lines: Str) {
  brush.outlined(
    color,
    lines,
    "M-18 0C-16-40-18-62-6-76C-10-104 14-112 26-92L22-70C34-50 32-24 34 0Z",
  )
  brush.oval(lines, 17.0, -85.0, 9.0, 10.0)
  brush.dot(cream, 20.0, -87.0, 2.4)
  brush.fill(cream, "M11-78Q20-74 26-79Q28-60 20-50Q12-62 11-78Z")
  brush.stroke(lines, 1.5, "M-4-4Q-6-30 0-52M8-4V-40M20-4Q22-24 18-40")
  brush.stroke(color, 8.0, "M-4-64L-20-54L-30-62")
  brush.at(
    xy(22.0, -62.0),
    () => brush.stroke(color, 8.0, "M0 0L16 8L32 4"),
    angle: 0.5 - 1.7 * swing,
  )
}
