// The whole picture, from back to front.
import browser
import ../rules/bank
import ../rules/heads { Head }
import ../rules/shift { Shift }
import ./brush { Brush }
import ./hound
import ./puppet { Puppet }
import ./scenery

// Gives a canvas as many pixels as the screen has for it, and a brush that works in these units.
pub fn brush_for(canvas: HTMLCanvasElement, width: F64, height: F64) -> Brush? {
  pixels = (F64(canvas.client_width) * min(window.device_pixel_ratio, 2.0)).to_int_clamped(1, 2400)
  scale = F64(pixels) / width
  if canvas.width != pixels {
    canvas.width = pixels
    canvas.height = (height * scale).round().to_int_clamped()
  }

  pen = try canvas.get_context("2d")
  pen.set_transform(scale, 0, 0, scale, 0, 0)
  pen.clear_rect(0, 0, width, height)
  pen.line_cap = :round
  pen.line_join = :round
  Brush { pen }
}

pub fn paint(brush: Brush, shift: Shift, puppet: Puppet) {
  seconds = F64(shift.tick) / F64(bank.ticks_a_second)
  scenery.paint_ground(brush, seconds)
  hound.paint_body(brush, shift.dog.body, puppet.body_side, seconds)
  hound.paint_necks(brush, shift.dog, seconds)
  for head in Head.all { hound.paint_head(brush, shift, puppet, head, seconds) }
  scenery.paint_borders(brush)
}
