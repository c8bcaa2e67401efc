// The canvas, and its frame loop.
import browser
import ./art/scene
import ./play
import ./rules/bank

fn animate(canvas: HTMLCanvasElement) {
  var last_frame = await Window.next_frame()
  loop {
    brush = scene.brush_for(canvas, bank.width, bank.height) else return
    scene.paint(brush, play.shift, play.puppet)
    now = await Window.next_frame()
    play.pass_time(now - last_frame)
    last_frame = now
  }
}

pub view Stage() {
  <canvas
    id="bank"
    width="960"
    height="720"
    role="img"
    aria-label="The bank of the Styx, with the ferry on the left and the gate on the right"
    on.mount={await animate(element)}
  ></canvas>
}
