// Charon's stall, and the dog waiting in front of it as he'll start the night.
import browser
import ../rules/bank
import ../rules/heads { Head }
import ../rules/shift { Shift }
import ../rules/week { Ware }
import ./brush { Brush, clay, cream, dark_clay, glaze, head_color, pale_clay, wine, xy }
import ./hound
import ./props
import ./puppet { Puppet }
import ./scenery

pub fn paint(brush: Brush, shift: Shift, seconds: F64) {
  scenery.paint_clay(brush)
  brush.fill(glaze, "M0 604H{bank.width}V{bank.height}H0Z")
  for row in 0..2 {
    scenery.paint_waves(
      brush,
      xy(-40.0 + 20.0 * F64(row), 638.0 + 34.0 * F64(row)),
      30,
      seconds + F64(row),
    )
  }

  brush.stroke(cream, 3.5, "M0 604H{bank.width}")
  brush.write(dark_clay, 26.0, "Κ Ε Ρ Β Ε Ρ Ο Σ", xy(730.0, 100.0))
  brush.at(xy(250.0, 602.0), () => booth(brush, seconds))
  brush.at(xy(752.0, 474.0), () => {
    brush.at(bank.post * -1.0, () => customer(brush, shift, seconds))
  }, size: 1.1)

  scenery.paint_borders(brush)
}

// The origin is on the ground, under the middle of the counter.
fn booth(brush: Brush, seconds: F64) {
  brush.stroke(glaze, 12.0, "M-180-4V-440M180-4V-440")
  brush.at(
    xy(-20.0, -140.0),
    () => props.paint_charon(brush, 0.3 + 0.1 * seconds.sin(), glaze, dark_clay),
    size: 2.3,
  )
  awning(brush)
  brush.fill(glaze, "M-200-150H200V-132H186V0H-186V-132H-200Z")
  brush.stroke(clay, 2.0, "M-186-132H186M-172-14{"v-16h20v11h-9v-5h-5v10h20".repeat(13)}")
  brush.at(xy(-125.0, -150.0), () => supper(brush))
  brush.at(xy(0.0, -150.0), () => props.paint_olive_branch(brush))
  brush.at(xy(125.0, -150.0), () => scroll(brush))
  for i, (name, ware) in [("Supper", Ware.supper), ("Peace", :peace), ("Lesson", :barking)] {
    x = 125.0 * F64(i - 1)
    brush.write(pale_clay, 24.0, name, xy(x, -110.0))
    brush.dot(cream, x, -68.0, 24.0)
    brush.ring(dark_clay, 1.5, xy(x, -68.0), 20.0)
    brush.write(glaze, 24.0, "{ware.price}", xy(x, -67.0))
  }
}

fn awning(brush: Brush) {
  for stripe in 0..8 {
    (top, bottom) = (-168.0 + 42.0 * F64(stripe), -216.0 + 54.0 * F64(stripe))
    shape = "M{top}-490h42L{bottom + 54.0}-440a27 22 0 0 1-54 0Z"
    brush.outlined(if stripe % 2 == 0 { wine } else { cream }, glaze, shape)
  }

  brush.fill(glaze, "M-176-488V-528H176V-488Z")
  brush.write(cream, 26.0, "Χ Α Ρ Ω Ν", xy(0.0, -507.0))
}

fn supper(brush: Brush) {
  brush.at(xy(-8.0, -44.0), () => props.paint_thing(brush, :bone), angle: -0.6, size: 1.2)
  brush.at(xy(18.0, -38.0), () => props.paint_thing(brush, :cake))
  brush.outlined(glaze, cream, "M-46-32H46C42-12 22-8 10-7L18-1H-18L-10-7C-22-8-42-12-46-32Z")
  brush.stroke(clay, 2.0, "M-34-24H34")
}

fn scroll(brush: Brush) {
  brush.outlined(cream, glaze, "M-32-56H32V-8H-32Z")
  brush.stroke(dark_clay, 2.0, "M-20-44H20M-20-33H20M-20-22H8")
  for x in [-36.0, 36.0] { brush.outlined(wine, glaze, "M{x - 6.0}-62h12V-2h-12Z") }
}

fn customer(brush: Brush, shift: Shift, seconds: F64) {
  for head in Head.all {
    if shift.terms.strikers.has(head) { placard(brush, head, seconds) }
  }

  hound.paint_body(brush, shift.dog.body, -1.0, seconds)
  hound.paint_necks(brush, shift.dog, seconds)
  for head in Head.all { hound.paint_head(brush, shift, Puppet {}, head, seconds) }
}

// Each striker has one in his own color, stuck in the collar.
fn placard(brush: Brush, head: Head, seconds: F64) {
  (lean, height) = [(-0.2, 270.0), (0.05, 200.0), (0.74, 180.0)][Int(head)]
  brush.at(
    bank.post,
    () => {
      brush.stroke(glaze, 6.0, "M0 0V{-height}")
      brush.outlined(head_color(head), glaze, "M-52 {-height - 22.0}h104v44h-104Z")
      brush.write(glaze, 22.0, "STRIKE", xy(0.0, 1.0 - height))
    },
    angle: lean + 0.03 * (seconds * 2.0 + F64(Int(head))).sin(),
  )
}
