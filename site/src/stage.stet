// The picture of the pool. It's three canvases, so that only the middle one is painted each frame.
import browser
import ./picture/body { Body }
import ./picture/figure
import ./picture/paint_shore { paint_rocks, paint_sand }
import ./picture/paint_starfish { paint_starfish }
import ./picture/paint_water { paint_water }
import ./picture/pen { Pen }
import ./session

fn animate(canvas: HTMLCanvasElement) {
  context = canvas.get_context("2d") else return
  loop {
    now = await Window.next_frame()
    viewport = pen.prepare(canvas, context)
    paint_water(context, viewport, now / 1000.0)
    for berth, shown in figure.figures(session.game) {
      if shown is some(found) {
        paint_starfish(context, Body.at_rest(berth, found), now / 1000.0)
      }
    }
  }
}

type Backdrop = sand | rocks(room: Int)

fn keep_painted(canvas: HTMLCanvasElement, backdrop: Backdrop) {
  context = canvas.get_context("2d") else return
  loop {
    viewport = pen.prepare(canvas, context)
    match backdrop {
      :sand => paint_sand(context, viewport)
      :rocks(room) => paint_rocks(context, viewport, room)
    }

    await Window.wait_for(["resize"])
  }
}

pub view Stage() {
  live room = session.level.room

  <div class="stage">
    <canvas aria-hidden="true" on.mount={await keep_painted(element, :sand)}></canvas>
    <canvas
      id="pool"
      role="img"
      aria-label="The tide pool"
      on.mount={await animate(element)}
    ></canvas>
    <canvas
      id="rocks"
      aria-hidden="true"
      key={@room}
      on.mount={await keep_painted(element, :rocks(@room))}
    ></canvas>
  </div>
}
