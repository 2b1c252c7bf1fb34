// The picture of the pool. It's three canvases, so that only the middle one is painted each frame.
import browser
import ./picture/figure
import ./picture/layout { Viewport }
import ./picture/paint_hand { paint_cuts, paint_label }
import ./picture/paint_scene { paint_scene }
import ./picture/paint_shore { paint_rocks, paint_sand }
import ./picture/paint_water { paint_water }
import ./picture/pen { Pen }
import ./picture/scene { Scene }
import ./pointer
import ./session

live figures = figure.figures(session.game, session.draft, session.lexicon)

// With reduced motion, each frame counts for this long, so that everything has arrived.
const settling_seconds = 10.0

type Backdrop = sand | rocks

fn keep_painted(canvas: HTMLCanvasElement, backdrop: Backdrop) {
  context = canvas.get_context("2d") else return
  loop {
    viewport = pen.prepare(canvas, context)
    match backdrop {
      :sand => paint_sand(context, viewport, session.level.room)
      :rocks => paint_rocks(context, viewport)
    }

    await Window.wait_for(["resize"])
  }
}

fn paint_pointer(context: Pen, viewport: Viewport, scene: Scene) {
  if pointer.aim is some((arm, _)) and scene.bodies.get(arm.berth) is some(some(body)) {
    paint_cuts(context, body, arm.place, pointer.offered, pointer.aimed_cut)
  }

  if pointer.label(scene) is some((spot, text)) { paint_label(context, viewport, spot, text) }
}

pub view Stage() {
  var scene = Scene(@figures)

  fn animate(canvas: HTMLCanvasElement) {
    context = canvas.get_context("2d") else return
    var last_frame = await Window.next_frame()
    loop {
      now = await Window.next_frame()
      is_still = Window.matches_media("(prefers-reduced-motion: reduce)")
      seconds = if is_still { settling_seconds } else { (now - last_frame) / 1000.0 }
      last_frame = now
      viewport = pen.prepare(canvas, context)
      @scene.show(@figures, session.latest_move, viewport.corner() * 1.4)
      @scene.advance(seconds, pointer.grip)

      clock = if is_still { 0.0 } else { now / 1000.0 }
      paint_water(context, viewport, clock)
      paint_scene(context, @scene, clock)
      paint_pointer(context, viewport, @scene)
    }
  }

  <div class="stage">
    <canvas id="sand" aria-hidden="true" on.mount={await keep_painted(element, :sand)}></canvas>
    <canvas
      id="pool"
      role="img"
      aria-label="The tide pool. Its starfish and their words are listed next."
      class.cutting={pointer.aimed_cut is not none}
      class.over={pointer.hover is not none}
      class.dragging={pointer.grip?.is_drag == true}
      on.mount={await animate(element)}
      on.pointerdown={pointer.press(event, @scene)}
      on.pointermove={pointer.follow(event, @scene)}
      on.pointerup={pointer.let_go(event, @scene)}
      on.pointercancel={pointer.forget()}
      on.pointerleave={pointer.leave()}
    ></canvas>
    <canvas id="rocks" aria-hidden="true" on.mount={await keep_painted(element, :rocks)}></canvas>
  </div>
}
