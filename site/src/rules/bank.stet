// The lie of the land, and the pace of its clock. The river is on the left and the gate on the
// right.
import ./vector { Vector }

pub const width = 960.0
pub const height = 720.0

// The rules advance in equal ticks, so a shift plays the same on any screen.
pub const ticks_a_second = 60

pub const ferry = Vector { x: 135.0, y: 350.0 }
pub const jetty = Vector { x: 215.0, y: 400.0 }
pub const gate = Vector { x: 862.0, y: 400.0 }
pub const dish = Vector { x: 590.0, y: 135.0 }
pub const cushion = Vector { x: 590.0, y: 612.0 }
pub const post = Vector { x: 680.0, y: 370.0 }

// The dog can't swim, and may not leave by the gate.
pub fn within_yard(point: Vector) -> Vector {
  Vector { x: point.x.clamp(290.0, 780.0), y: point.y.clamp(110.0, 590.0) }
}

// A head can lean out over the river, but what it drops there ends up on the shore.
pub fn on_dry_land(point: Vector) -> Vector {
  Vector { x: point.x.clamp(170.0, width - 40.0), y: point.y.clamp(60.0, height - 60.0) }
}
