// What the canvas paints, by the color at chosen points.
import test_tabs { BrowserTab, TestColor, css, wait }
import ../picture/point { Point, polar }
import ./player { blue, choose_cut, lone_body, open_game, pixel_of, purple, red, win_first_snip }

with test_tabs

fn paint_at(tab: BrowserTab, spot: Point) -> Str {
  pixel = pixel_of(tab, spot)
  TestColor { r, g, b, a } = tab.color_at(css("#pool"), pixel.x, pixel.y)
  if a < 200 { return "water" }
  if r > 230 and g > 180 and b < 130 { return "gold" }
  if r > b + 60 { "red" } else if r > g + 20 { "purple" } else if b > r + 60 { "blue" } else { "?" }
}

// A point on an arm that's beside its letters.
fn on_arm(center: Point, degrees: F64, along: F64) -> Point {
  center + Point { x: along, y: 14.0 }.rotated(degrees.to_radians())
}

test "each starfish is drawn in its berth, with its wanted arms in gold" {
  tab = open_game()
  wait(1s)

  // PLANET is the one space word on the red starfish.
  expect paint_at(tab, on_arm(red, -18.0, 62.0)) == "gold"
  expect [-90.0, 54.0, 126.0, 198.0].all(angle => paint_at(tab, on_arm(red, angle, 62.0)) == "red")
  expect [-108.0, -36.0, 36.0, 108.0].all(
    angle => paint_at(tab, on_arm(purple, angle, 62.0)) == "gold"
  )
  expect paint_at(tab, purple + polar(180.0.to_radians(), 32.0)) == "purple"
  expect paint_at(tab, on_arm(purple, 180.0, 62.0)) == "water"
  expect paint_at(tab, blue) == "water"
}

test "a loose piece drifts to the free berth, turns gold, and goes back on Cancel" {
  tab = open_game()
  choose_cut(tab, "PLAN|ET")
  wait(3s)
  expect paint_at(tab, on_arm(lone_body(blue), 0.0, 47.0)) == "blue"
  expect paint_at(tab, on_arm(red, 0.0, 62.0)) == "red"
  tab.type("Loose piece", "com")
  wait(3s)
  expect paint_at(tab, on_arm(lone_body(blue), 0.0, 47.0)) == "gold"
  tab.click("Cancel")
  wait(3s)
  expect paint_at(tab, on_arm(lone_body(blue), 0.0, 47.0)) == "water"
  expect paint_at(tab, on_arm(red, -18.0, 62.0)) == "gold"
}

test "with reduced motion, the winner is in the middle at once" {
  tab = open_game()
  tab.set_reduced_motion(true)
  win_first_snip(tab)
  wait(500ms)
  expect [-90.0, -18.0, 54.0, 126.0, 198.0].all(angle => {
    paint_at(tab, Point { y: 10.0 } + on_arm(Point {}, angle, 62.0) * 1.55) == "gold"
  })
}
