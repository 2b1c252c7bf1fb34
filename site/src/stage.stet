// The canvas that shows the pool.
import browser
import ./picture/body { Body }
import ./picture/figure
import ./picture/paint_starfish { paint_starfish }
import ./picture/pen
import ./session

fn animate(canvas: HTMLCanvasElement) {
  context = canvas.get_context("2d") else return
  loop {
    now = await Window.next_frame()
    _ = pen.prepare(canvas, context)
    for berth, shown in figure.figures(session.game) {
      if shown is some(found) {
        paint_starfish(context, Body.at_rest(berth, found), now / 1000.0)
      }
    }
  }
}

pub view Stage() {
  <div class="stage">
    <canvas
      id="pool"
      role="img"
      aria-label="The tide pool"
      on.mount={await animate(element)}
    ></canvas>
  </div>
}
