// Paints a scene, from the bottom up.
import browser
import math { tau }
import ./body { Body }
import ./paint_starfish { paint_starfish }
import ./pen { Pen, add_circle, placed }
import ./scene { Bubble, Scene, bubble_seconds }

pub fn paint_scene(pen: Pen, scene: Scene, seconds: F64) {
  for leaver in scene.leavers { paint_starfish(pen, leaver.body, seconds) }

  // One that's away from its berth is crawling or being carried, so it passes over the others.
  bodies = scene.bodies.filter_map(body => body).sorted_by(body => {
    body.figure.role == :champion
      or (body.position - body.figure.position(body.berth)).length() > 20.0
  })

  for body in bodies {
    if body.figure.role == :champion { paint_rays(pen, body, seconds) }
    paint_starfish(pen, body, seconds)
  }

  for bubble in scene.bubbles { paint_bubble(pen, bubble) }
}

fn paint_rays(pen: Pen, body: Body, seconds: F64) {
  reach = max(body.size - 0.8, 0.1) * 600.0
  placed(pen, body.position, seconds * 0.08, () => {
    glow = pen.create_radial_gradient(0, 0, 0, 0, 0, reach)
    glow.add_color_stop(0, "rgb(255 250 205 / 0.75)")
    glow.add_color_stop(1, "rgb(255 250 205 / 0)")
    pen.begin_path()
    for ray in 0..15 {
      pen.move_to(0, 0)
      pen.arc(0, 0, reach, tau * F64(ray) / 15.0, tau * (F64(ray) + 0.5) / 15.0)
    }

    pen.fill_style = glow
    pen.fill()
  })
}

fn paint_bubble(pen: Pen, bubble: Bubble) {
  pen.global_alpha = min(2.0 - 2.0 * bubble.age / bubble_seconds, 1.0)
  pen.begin_path()
  add_circle(pen, bubble.position, bubble.radius)
  pen.fill_style = if bubble.is_gold { "#ffe28a" } else { "rgb(255 255 255 / 0.25)" }
  pen.fill()
  pen.stroke_style = "rgb(255 255 255 / 0.8)"
  pen.line_width = 1.2
  pen.stroke()
  pen.global_alpha = 1
}
