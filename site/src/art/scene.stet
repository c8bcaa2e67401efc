// The whole picture, from back to front.
import browser
import ../rules/heads { Head }
import ../rules/shift { Shift }
import ./brush { Brush }
import ./captions { Caption }
import ./figures
import ./hound
import ./marks { Focus }
import ./props
import ./puppet { Puppet }
import ./scenery
import ./woofs

// Gives a canvas as many pixels as the screen has for it, and a brush that works in these units.
pub fn brush_for(canvas: HTMLCanvasElement, width: F64, height: F64) -> Brush? {
  pixels = (F64(canvas.client_width) * min(window.device_pixel_ratio, 2.0)).to_int_clamped(1, 2400)
  scale = F64(pixels) / width
  rows = (height * scale).round().to_int_clamped()
  if canvas.width != pixels or canvas.height != rows {
    canvas.width = pixels
    canvas.height = rows
  }

  pen = try canvas.get_context("2d")
  pen.set_transform(scale, 0, 0, scale, 0, 0)
  pen.clear_rect(0, 0, width, height)
  pen.line_cap = :round
  pen.line_join = :round
  Brush { pen }
}

pub fn paint(
  brush: Brush,
  shift: Shift,
  puppet: Puppet,
  shown: [Caption],
  picked: Head?,
  focus: Focus?,
) {
  seconds = shift.seconds()
  scenery.paint_ground(brush, seconds)
  if focus is some(chosen) { marks.paint_reach(brush, shift, chosen.head) }
  props.paint_ferry(brush, throwing_swing(shift), seconds)
  hound.paint_body(brush, shift.dog.body, puppet.body_side, seconds)
  if focus is some(chosen) { marks.paint_focus(brush, shift, chosen, seconds) }
  for head in Head.all { marks.paint_order(brush, shift, head, seconds) }

  // Whatever can be a target goes in front of the body, so that he can't hide it.
  paint_targets(brush, shift, seconds)
  hound.paint_necks(brush, shift.dog, seconds)
  for head in hound.back_to_front(picked) { hound.paint_head(brush, shift, puppet, head, seconds) }

  for head in Head.all { marks.paint_offering(brush, shift, head) }
  if focus is some(chosen) { marks.paint_refusal(brush, chosen) }
  for _, walker in shift.walkers { marks.paint_badge(brush, walker) }
  origins = woofs.origins(shift)
  for i, head in Head.all {
    marks.paint_feelings(brush, shift.mind(head), shift.dog.position(head), origins[i], seconds)
  }

  scenery.paint_borders(brush)
  for caption in shown { captions.paint(brush, caption, shift.tick) }
}

fn paint_targets(brush: Brush, shift: Shift, seconds: F64) {
  for walker in shift.walkers.values().sorted_by(it => it.position.y.ordered_bits()) {
    figures.paint_walker(brush, walker, seconds)
  }

  for id, item in shift.items.by_id {
    if shift.items.holder(id) is none { props.paint_loose_item(brush, item) }
  }
}

fn throwing_swing(shift: Shift) -> F64 {
  throw = shift.news.last_where(news => news.event == :thrown) else return 0.0
  max(1.0 - F64(shift.tick - throw.tick) / 40.0, 0.0)
}
