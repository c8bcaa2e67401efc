// The canvas: its frame loop, and the pointer's gestures on it.
import browser
import ./art/booth
import ./art/marks { Focus }
import ./art/scene
import ./picking
import ./play
import ./rules/bank
import ./rules/commands
import ./rules/heads { Head }
import ./rules/targets
import ./rules/vector { Vector }

// A press on a head has to move this far on the bank to be a drag, and also this many pixels, since
// a finger slides as far on a small picture as on a large one. Any less only picks the head. The
// half pixel keeps rounding from making a drag of exactly 16.
const shortest_drag = 24.0
const shortest_drag_pixels = 16.5

// Time slows during a drag, so that there's a moment to aim.
const dragging_speed = 0.4

// A pointer that went down on a head. It keeps hold of him, even if another is picked meanwhile.
data Grip { pointer_id: Int, head: Head, start: Vector, is_drag: Bool = false }

var grip: Grip? = none
var pointer: Vector? = none

live is_dragging = @grip is some(held) and held.is_drag

// The head that the pointer would send.
live aiming = @grip?.head else play.chosen

fn point_of(event: PointerEvent) -> Vector {
  Vector { x: event.x, y: event.y } * (bank.width / event.width)
}

fn is_on_bank(point: Vector) -> Bool {
  0.0 <= point.x <= bank.width and 0.0 <= point.y <= bank.height
}

// Whether a press here would pick a head. Only which one depends on their faces.
fn is_on_a_head(point: Vector) -> Bool { commands.nearest_head(play.shift, point) is not none }

fn press(event: PointerEvent) {
  if play.phase != :working or event.button != 0 or @grip is not none { return }
  point = point_of(event)
  if picking.pressed_head(play.shift, play.puppet, play.chosen, point) is some(head) {
    play.choose(head)
    @grip = Grip { pointer_id: event.id, head, start: point }
  } else {
    send_to(point)
  }
}

fn move(event: PointerEvent) {
  point = point_of(event)
  if edit @grip is some(held) {
    if held.pointer_id != event.id { return }
    distance = held.start.distance_to(point)
    pixels = distance * event.width / bank.width
    if distance >= shortest_drag and pixels >= shortest_drag_pixels { held.is_drag = true }
  }

  @pointer = if is_on_bank(point) { point } else { none }
}

// Letting go outside the picture calls the drag off.
fn release(event: PointerEvent) {
  if @grip?.pointer_id != event.id { return }
  if @is_dragging and is_on_bank(point_of(event)) { send_to(point_of(event)) }
  @grip = none
}

fn send_to(point: Vector) {
  play.order(@aiming, commands.target_at(play.shift, @aiming, point))
}

// A gesture doesn't outlast the pause or the bell that interrupts it.
task forget_gesture {
  restart on play.phase

  let_go()
}

fn let_go() {
  @grip = none
  @pointer = none
}

fn focus() -> Focus? {
  if play.phase is :menu | :stall | :finished { return none }
  is_refused = @pointer is some(point)
    and targets.refuses(play.shift, @aiming, commands.target_at(play.shift, @aiming, point))
  Focus { head: @aiming, aimed_at: aimed_at(), is_refused, is_dragging: @is_dragging }
}

fn aimed_at() -> Vector? {
  point = try @pointer
  target = commands.target_at(play.shift, @aiming, point)
  is_idle_hover = target is :spot(_, _) or is_on_a_head(point)
  if is_idle_hover and not @is_dragging { none } else { targets.position(play.shift, target) }
}

fn animate(canvas: HTMLCanvasElement) {
  var last_frame = await Window.next_frame()
  loop {
    brush = scene.brush_for(canvas, bank.width, bank.height) else return
    if play.phase == :stall {
      booth.paint(brush, play.shift, last_frame / 1000.0)
    } else {
      picked = if play.phase == :menu { none } else { some(play.chosen) }
      scene.paint(brush, play.shift, play.puppet, play.shown_captions, picked, focus())
    }

    now = await Window.next_frame()
    play.pass_time((now - last_frame) * if @is_dragging { dragging_speed } else { 1.0 })
    last_frame = now
  }
}

pub view Stage() {
  live is_over_head = @pointer is some(point) and is_on_a_head(point)

  <canvas
    id="bank"
    class.working={play.phase == :working}
    class.over-head={@is_over_head}
    class.dragging={@is_dragging}
    width="960"
    height="720"
    role="img"
    aria-label={
      if play.phase == :stall {
        "The dog at Charon’s stall"
      } else {
        "The bank of the Styx, with the ferry on the left and the gate on the right"
      }
    }
    on.mount={await animate(element)}
    on.pointerdown={press(event)}
    on.pointermove={move(event)}
    on.pointerup={release(event)}
    on.pointercancel={let_go()}
    on.pointerleave={if @grip is none { let_go() }}
  ></canvas>
}
