// The lake where the migration ends.
import browser
import math { tau }
import ./land { water }
import ./layout { Layout, Point }
import ./paint { Pen, fill_oval, noise, wrapped }

// The lake comes in from the south, and is `offset` short of the middle of the canvas.
pub fn draw_lake(pen: Pen, layout: Layout, offset: F64) {
  pen.save()
  pen.translate(-offset, 0)
  for (color, size) in [("#dde2b8", 1.05), (water, 1.0), ("#5fa9ca", 0.88), ("#569fc5", 0.66)] {
    pen.fill_style = color
    pen.begin_path()
    for step in 0..90 {
      at = layout.on_lake(tau * F64(step) / 90.0, size)
      pen.line_to(at.x, at.y)
    }

    pen.fill()
  }

  for index in 0..26 { draw_lily(pen, layout, index) }
  pen.restore()
}

fn draw_lily(pen: Pen, layout: Layout, index: Int) {
  angle = F64(index % 4) * 1.57 + 0.7 + noise(index, 1, 9) * 0.5
  at = layout.on_lake(angle, 0.78 + 0.16 * noise(index, 2, 9))
  (radius, notch) = (layout.unit() * (0.08 + 0.06 * noise(index, 3, 9)), tau * noise(index, 4, 9))
  pen.fill_style = "#6fba7e"
  pen.begin_path()
  pen.move_to(at.x, at.y)
  pen.arc(at.x, at.y, radius, notch, notch + tau * 0.9)
  pen.fill()
  if index % 3 == 0 {
    pen.fill_style = "#ffd9e6"
    fill_oval(pen, at.x, at.y, radius * 0.45, radius * 0.45)
  }
}

// Rings that spread from a goose on the water.
pub fn draw_ripples(pen: Pen, at: Point, unit: F64, time: F64) {
  pen.line_width = 1.5
  for ring in 0..2 {
    age = wrapped(time * 0.3 + F64(ring) * 0.5, 1.0)
    pen.stroke_style = "rgb(255 255 255 / {0.6 * (1.0 - age)})"
    pen.begin_path()
    pen.ellipse(at.x, at.y, unit * (0.45 + 0.45 * age), unit * (0.25 + 0.4 * age), 0, 0, tau)
    pen.stroke()
  }
}
