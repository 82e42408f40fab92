// A Canada goose from above. It's drawn at the origin, facing left, and is about 100 long.
import browser
import ./paint { Pen, fill_oval }

// `spread` goes from 0, for wings that are folded, to 1.
pub fn draw_goose(pen: Pen, spread: F64) {
  for direction in [-1.0, 1.0] {
    pen.save()
    pen.scale(1, direction * spread)
    draw_wing(pen)
    pen.restore()
  }

  draw_body(pen)
  draw_head(pen)
}

pub fn draw_shadow(pen: Pen, spread: F64) {
  pen.fill_style = "rgb(10 30 35 / 0.13)"
  pen.begin_path()
  pen.move_to(-60, 0)
  for direction in [-1.0, 1.0] {
    reach = direction * spread * 56.0
    pen.line_to(-20, direction * 4.0)
    pen.quadratic_curve_to(-22, reach * 0.7, 22, reach)
    pen.quadratic_curve_to(10, reach * 0.4, 16, direction * 10.0)
    pen.line_to(44, 0)
    pen.line_to(-60, 0)
  }

  pen.fill()
}

fn draw_wing(pen: Pen) {
  // The dark flight feathers are drawn first, and show along the trailing edge.
  pen.fill_style = "#40352e"
  pen.begin_path()
  pen.move_to(-15, 0)
  pen.bezier_curve_to(-26, 24, -14, 46, 24, 60)
  for (x, y) in [(19.0, 50.0), (18.0, 41.0), (17.0, 32.0), (18.0, 23.0), (18.0, 14.0)] {
    pen.quadratic_curve_to(x + 6.0, y + 3.0, x, y)
  }

  pen.line_to(18, 0)
  pen.fill()

  pen.fill_style = "#8a7460"
  pen.begin_path()
  pen.move_to(-15, 0)
  pen.bezier_curve_to(-25, 22, -16, 40, 6, 51)
  pen.quadratic_curve_to(3, 28, 10, 0)
  pen.fill()

  pen.fill_style = "#a8937b"
  pen.begin_path()
  pen.move_to(-15, 0)
  pen.bezier_curve_to(-23, 18, -19, 32, -7, 42)
  pen.quadratic_curve_to(-9, 22, -2, 0)
  pen.fill()
}

fn draw_body(pen: Pen) {
  pen.fill_style = "#1f1d1d"
  fill_oval(pen, 35.0, 0.0, 10.0, 8.5)
  pen.fill_style = "#f6f1e7"
  fill_oval(pen, 28.0, 0.0, 9.5, 9.5)
  fill_oval(pen, -14.0, 0.0, 15.0, 10.5)
  pen.fill_style = "#86705c"
  fill_oval(pen, 4.0, 0.0, 28.0, 13.5)
}

fn draw_head(pen: Pen) {
  pen.fill_style = "#1f1d1d"
  fill_oval(pen, -38.0, 0.0, 15.0, 3.9)
  fill_oval(pen, -53.0, 0.0, 8.0, 5.2)
  fill_oval(pen, -61.0, 0.0, 5.5, 2.3)
  pen.fill_style = "#fffdf7"
  fill_oval(pen, -51.5, -3.6, 3.2, 1.9)
  fill_oval(pen, -51.5, 3.6, 3.2, 1.9)
}
