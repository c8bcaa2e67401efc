// Everything that stays put: the ground, the river, the gate and the dog's furniture.
import browser
import ../rules/bank
import ../rules/vector { Vector }
import ./brush { Brush, clay, cream, dark_clay, glaze, head_color, pale_clay, wine, xy }

const shore = "M0 0H158C186 110 140 220 168 330S150 560 176 720H0Z"
const road = "M140 388C380 300 640 310 850 392L850 458C640 560 380 555 140 436Z"
const border_height = 28.0

const asphodels = [
  xy(222.0, 130.0), xy(252.0, 250.0), xy(468.0, 92.0), xy(505.0, 250.0), xy(772.0, 232.0),
  xy(226.0, 590.0), xy(402.0, 668.0), xy(520.0, 615.0), xy(800.0, 665.0),
]

pub fn paint_clay(brush: Brush) {
  // Flat rings are much quicker to paint than a gradient, and look as if they came off a wheel.
  brush.fill("#c46d2f", "M0 0H{bank.width}V{bank.height}H0Z")
  brush.oval("#cf7737", 545.0, 370.0, 470.0, 400.0)
  brush.oval(clay, 545.0, 370.0, 370.0, 300.0)
}

pub fn paint_ground(brush: Brush, seconds: F64) {
  paint_clay(brush)
  brush.at(xy(0.0, 0.0), () => brush.fill(pale_clay, road), opacity: 0.55)
  brush.write(dark_clay, 20.0, "Κ Ε Ρ Β Ε Ρ Ο Σ", xy(690.0, 62.0))

  for i, root in asphodels {
    brush.at(root, () => asphodel(brush), angle: 0.06 * (seconds * 1.2 + F64(i)).sin())
  }

  river(brush, seconds)
  for i, foot in [xy(868.0, 205.0), xy(922.0, 180.0), xy(872.0, 672.0), xy(926.0, 650.0)] {
    brush.at(foot, () => cypress(brush), size: if i % 2 == 0 { 0.85 } else { 1.05 })
  }

  brush.at(bank.gate, () => gate(brush, seconds))
  brush.at(bank.dish, () => dish(brush))
  brush.at(bank.cushion, () => cushion(brush))
}

// The key pattern along the top and the bottom, which goes over anyone who's coming or going.
pub fn paint_borders(brush: Brush) {
  keys = "v-16h20v11h-9v-5h-5v10h20".repeat(38)
  for top in [0.0, bank.height - border_height] {
    brush.fill(glaze, "M0 {top}h{bank.width}v{border_height}H0Z")
    brush.stroke(clay, 2.0, "M-8 {top + 22.0}{keys}")
  }
}

fn river(brush: Brush, seconds: F64) {
  brush.stroke(cream, 7.0, shore)
  brush.fill(glaze, shore)
  for row in 0..14 {
    y = (F64(row) * 54.0 + seconds * 9.0).floor_mod(14.0 * 54.0)
    paint_waves(brush, xy(-22.0 + 18.0 * F64(row % 2), y), 4, seconds + F64(row))
  }

  brush.outlined(dark_clay, glaze, "M150 412h84v40h-84Z")
  brush.stroke(glaze, 2.0, "M167 412v40m17-40v40m17-40v40m17-40v40")
  brush.stroke(glaze, 7.0, "M156 460v-14M230 460v-14")
}

pub fn paint_waves(brush: Brush, start: Vector, count: Size, seconds: F64) {
  wave = "c12 0 12-15 25-15c9 0 10 10 3 10c-3 0-4-3-2-4m-7 1c0 6 7 8 17 8"
  brush.stroke("#6e3a1e", 2.5, "M{start.x + 6.0 * seconds.sin()} {start.y}{wave.repeat(count)}")
}

fn asphodel(brush: Brush) {
  brush.stroke(dark_clay, 2.5, "M0 0V-34M0 0C-3-10-9-15-16-16M0 0C3-10 9-15 16-16")
  for (x, y) in [(0.0, -38.0), (-5.0, -31.0), (5.0, -29.0), (-4.0, -22.0)] {
    brush.dot("#efb983", x, y, 3.0)
  }
}

fn cypress(brush: Brush) {
  brush.fill(glaze, "M-3 0v-12C-28-24-16-84 0-124C16-84 28-24 3-12V0Z")
  brush.stroke(dark_clay, 1.5, "M0-16V-98M-9-42L0-28L9-42M-8-62L0-48L8-62M-6-80L0-68L6-80")
}

fn gate(brush: Brush, seconds: F64) {
  fire = brush.pen.create_linear_gradient(0, -90, 0, 60)
  fire.add_color_stop(0.15 + 0.1 * (seconds * 2.3).sin(), glaze)
  fire.add_color_stop(1, "#c2331f")
  brush.pen.fill_style = fire
  brush.pen.fill_rect(-44, -92, 104, 146)

  for x in [-46.0, 62.0] {
    brush.at(xy(x, 0.0), () => {
      brush.outlined(cream, glaze, "M-12 52L-9-76L-16-84V-92H16V-84L9-76L12 52Z")
      brush.stroke(glaze, 1.2, "M-5 50L-4-74M5 50L4-74M-9-76H9")
    })
  }

  brush.fill(glaze, "M-70-90V-116H-78L8-160L94-116H86V-90ZM-68 52H84V62H92V73H-76V62H-68Z")
  brush.stroke(clay, 1.5, "M-56-119L8-151L72-119ZM-68 62H84")
  brush.write(cream, 16.0, "Α Ι Δ Η Σ", xy(8.0, -102.0))
  brush.dot(wine, 8.0, -131.0, 7.0)
}

fn dish(brush: Brush) {
  brush.stroke(glaze, 4.0, "M-30 2C-52 6-52-10-44-12M30 2C52 6 52-10 44-12")
  brush.fill(glaze, "M-38-6C-34 12-12 15-5 16V24L-20 30H20L5 24V16C12 15 34 12 38-6Z")
  brush.oval(glaze, 0.0, -6.0, 38.0, 9.0)
  brush.oval(head_color(:gobble), 0.0, -6.0, 33.0, 5.5)
}

fn cushion(brush: Brush) {
  brush.outlined(wine, glaze, "M-48-14Q0-30 48-14Q40 6 50 26Q0 38-50 26Q-40 6-48-14Z")
  brush.stroke(head_color(:doze), 2.5, "M-34-6Q0-16 34-6Q30 6 35 18Q0 26-35 18Q-30 6-34-6Z")
  for (x, y) in [(-50.0, -16.0), (50.0, -16.0), (-52.0, 28.0), (52.0, 28.0)] {
    brush.dot(head_color(:doze), x, y, 4.5)
  }
}
