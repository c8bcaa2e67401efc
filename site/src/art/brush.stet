// The colors of a black-figure vase, and short ways to paint with them. A shape is an SVG path.
import browser
import math { tau }
import ../rules/heads { Head }
import ../rules/vector { Vector }

pub const glaze = "#1d1210"
pub const clay = "#d9813f"
pub const pale_clay = "#e69a58"
pub const dark_clay = "#a9521f"
pub const cream = "#fbeed2"
pub const wine = "#8c2320"
pub const pink = "#f2707a"

pub table head_color(head: Head) -> Literal {
  :gobble => "#ffcf40"
  :twig   => "#6fdc96"
  :doze   => "#93bcff"
}

pub data Brush { pen: CanvasRenderingContext2D }

pub fn Brush.fill(self, color: Str, shape: Str) {
  @pen.fill_style = color
  @pen.fill(Path2D(shape), :nonzero)
}

pub fn Brush.stroke(self, color: Str, width: F64, shape: Str) {
  @pen.stroke_style = color
  @pen.line_width = width
  @pen.stroke(Path2D(shape))
}

// Fills a shape inside a thin line, which keeps it apart from whatever it overlaps.
pub fn Brush.outlined(self, color: Str, edge: Str, shape: Str) {
  @stroke(edge, 3.0, shape)
  @fill(color, shape)
}

pub fn Brush.oval(self, color: Str, x: F64, y: F64, across: F64, down: F64) {
  @pen.fill_style = color
  @pen.begin_path()
  @pen.ellipse(x, y, across, down, 0, 0, tau)
  @pen.fill()
}

pub fn Brush.dot(self, color: Str, x: F64, y: F64, radius: F64) {
  @oval(color, x, y, radius, radius)
}

// Draws this share of a circle, clockwise from the top.
pub fn Brush.ring(self, color: Str, width: F64, center: Vector, radius: F64, share: F64 = 1.0) {
  @pen.stroke_style = color
  @pen.line_width = width
  @pen.begin_path()
  @pen.arc(center.x, center.y, radius, -tau / 4.0, tau * (share - 0.25))
  @pen.stroke()
}

pub fn Brush.write(self, color: Str, size: F64, text: Str, center: Vector, edge: Str? = none) {
  @pen.font = "bold {size}px Palatino, 'Palatino Linotype', Georgia, serif"
  @pen.text_align = :center
  @pen.text_baseline = :middle
  if edge is some(edge_color) {
    @pen.stroke_style = edge_color
    @pen.line_width = size / 4.0
    @pen.stroke_text(text, center.x, center.y)
  }

  @pen.fill_style = color
  @pen.fill_text(text, center.x, center.y)
}

// Paints with the origin moved to a point. A `side` of -1 mirrors what's painted.
pub fn Brush.at(
  self,
  origin: Vector,
  paint: fn(),
  angle: F64 = 0.0,
  size: F64 = 1.0,
  side: F64 = 1.0,
  opacity: F64 = 1.0,
) {
  @pen.save()
  @pen.translate(origin.x, origin.y)
  @pen.scale(size * side, size)
  @pen.rotate(angle)
  @pen.global_alpha = @pen.global_alpha * opacity.clamp(0.0, 1.0)
  paint()
  @pen.restore()
}

pub fn xy(x: F64, y: F64) -> Vector { Vector { x, y } }

// A point as it's written in a shape.
pub fn coordinates(point: Vector) -> Text { "{point.x} {point.y}" }
