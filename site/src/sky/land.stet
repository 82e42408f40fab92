// The ground far below. It's an endless grid of cells, each filled by its own noise.
import browser
import math { tau }
import ./country { Country, country_at, rgb }
import ./layout { Layout }
import ./paint { Pen, noise }

pub const water = "#6cb4d0"
pub const shore = "rgb(240 236 205 / 0.55)"

// The part of the ground that's in view.
data View { left: F64, width: F64, height: F64 }

data Cell { column: Int, row: Int, x: F64, y: F64, size: F64 }

// The ground has moved `distance` to the right since the page opened.
pub fn draw_land(pen: Pen, layout: Layout, distance: F64, progress: F64) {
  country = country_at(progress)
  pen.fill_style = country.ground.css()
  pen.fill_rect(0, 0, layout.width, layout.height)

  zoom = zoom_of(layout)
  view = View { left: -distance, width: layout.width / zoom, height: layout.height / zoom }
  pen.save()
  pen.scale(zoom, zoom)
  pen.translate(distance, 0)
  for cell in view.cells(250.0) { draw_hill(pen, cell, country) }
  for cell in view.cells(96.0) { draw_field(pen, cell, country) }
  for cell in view.cells(170.0) { draw_snow(pen, cell, country) }
  draw_river(pen, view)
  for cell in view.cells(130.0) { draw_wood_or_pond(pen, cell, view, country) }
  pen.restore()
}

// How many pixels one step of the ground takes. A huge window gets no more cells than a large one.
pub fn zoom_of(layout: Layout) -> F64 {
  max(layout.unit() / 95.0, max(layout.width / 2000.0, layout.height / 1400.0))
}

// The cells in view, with one more all round, since a cell's picture may spill over its edge.
fn View.cells(self, size: F64) -> List<Cell> {
  first = (@left / size).floor().to_int_clamped(-1_000_000_000, 0) - 1
  var cells = List<Cell>()
  for column in first..first + (@width / size).to_int_clamped(0, 100) + 4 {
    for row in -1..(@height / size).to_int_clamped(0, 100) + 2 {
      cells.push(Cell { column, row, x: F64(column) * size, y: F64(row) * size, size })
    }
  }

  cells
}

fn Cell.noise(self, purpose: Int) -> F64 { noise(@column, @row, purpose) }

// How big this cell's feature is, from 0 to 1. Features grow in as they become common.
fn Cell.growth(self, purpose: Int, commonness: F64) -> F64 {
  ((commonness - @noise(purpose)) * 30.0).clamp(0.0, 1.0)
}

// Makes a path of a rounded, uneven shape near the cell's middle.
fn Cell.trace_blob(self, pen: Pen, radius: F64) {
  x = @x + @size * (0.3 + 0.4 * @noise(1))
  y = @y + @size * (0.3 + 0.4 * @noise(2))
  corners = List.filled_by(7, corner => {
    (angle, reach) = (tau * F64(corner) / 7.0, radius * (0.55 + 0.65 * @noise(10 + corner)))
    (x + angle.cos() * reach * 1.25, y + angle.sin() * reach * 0.9)
  })

  pen.begin_path()
  pen.move_to((corners[6].0 + corners[0].0) / 2.0, (corners[6].1 + corners[0].1) / 2.0)
  for index, corner in corners {
    next = corners[(index + 1) % 7]
    pen.quadratic_curve_to(corner.0, corner.1, (corner.0 + next.0) / 2.0, (corner.1 + next.1) / 2.0)
  }
}

fn draw_hill(pen: Pen, cell: Cell, country: Country) {
  pen.fill_style = country.ground.css(light: cell.noise(3) * 36.0 - 18.0, opacity: 0.5)
  for radius in [175.0, 105.0] {
    cell.trace_blob(pen, radius)
    pen.fill()
  }
}

const crops: List<Text> = ["#d8c77e", "#a9bd74", "#c9b278", "#94b372", "#dfd296", "#b79f74"]

fn draw_field(pen: Pen, cell: Cell, country: Country) {
  growth = cell.growth(4, country.fields)
  if growth == 0.0 { return }
  pen.global_alpha = growth * 0.65
  strips = 1 + (cell.noise(5) * 3.0).to_int_clamped(0, 2)
  (length, breadth) = (cell.size - 4.0, cell.size / F64(strips))
  for strip in 0..strips {
    pen.fill_style = crops[(cell.noise(20 + strip) * 6.0).to_int_clamped(0, 5)]
    if cell.noise(6) < 0.5 {
      pen.fill_rect(cell.x, cell.y + F64(strip) * breadth, length, breadth - 4.0)
    } else {
      pen.fill_rect(cell.x + F64(strip) * breadth, cell.y, breadth - 4.0, length)
    }
  }

  pen.global_alpha = 1
}

fn draw_snow(pen: Pen, cell: Cell, country: Country) {
  growth = cell.growth(7, country.snow)
  if growth == 0.0 { return }
  pen.fill_style = "rgb(240 248 252 / 0.6)"
  cell.trace_blob(pen, growth * (40.0 + 60.0 * cell.noise(8)))
  pen.fill()
}

fn View.river_y(self, x: F64) -> F64 {
  @height * (0.55 + 0.27 * (x / 520.0 + 1.0).sin())
    + 46.0 * (x / 118.0).sin()
    + 14.0 * (x / 47.0).sin()
}

fn draw_river(pen: Pen, view: View) {
  step = 10.0
  start = (view.left / step).floor() * step - 30.0
  pen.begin_path()
  for index in 0..(view.width / step).to_int_clamped(0, 1000) + 8 {
    x = start + F64(index) * step
    pen.line_to(x, view.river_y(x))
  }

  pen.line_join = :round
  for (color, width) in [(shore, 27.0), (water, 17.0)] {
    pen.stroke_style = color
    pen.line_width = width
    pen.stroke()
  }
}

fn draw_wood_or_pond(pen: Pen, cell: Cell, view: View, country: Country) {
  pond = cell.growth(30, country.ponds * 0.6)
  is_by_river = (view.river_y(cell.x + cell.size / 2.0) - cell.y - cell.size / 2.0).abs() < 100.0
  if pond > 0.0 and not is_by_river {
    cell.trace_blob(pen, pond * (22.0 + 32.0 * cell.noise(31)))
    pen.stroke_style = shore
    pen.line_width = 9.0 * pond
    pen.stroke()
    pen.fill_style = water
    pen.fill()
  } else {
    draw_wood(pen, cell, view, country)
  }
}

fn draw_wood(pen: Pen, cell: Cell, view: View, country: Country) {
  growth = cell.growth(32, country.woods)
  if growth == 0.0 { return }
  trees = List
    .filled_by(14, tree => {
      (angle, reach) =
        (F64(tree) * 2.4, 15.0 * F64(tree).sqrt() * (0.6 + 0.7 * cell.noise(40 + tree)))
      x = cell.x + cell.size * (0.25 + 0.5 * cell.noise(1)) + angle.cos() * reach * 1.2
      y = cell.y + cell.size * (0.25 + 0.5 * cell.noise(2)) + angle.sin() * reach * 0.9
      (x, y, growth * (6.0 + 6.0 * cell.noise(60 + tree)))
    })
    .filter(((x, y, _)) => (view.river_y(x) - y).abs() > 30.0)

  turned = rgb(232.0, 120.0 + 70.0 * cell.noise(35), 56.0)
  leaves = rgb(66.0, 128.0, 98.0).mixed_with(turned, cell.growth(34, country.autumn))

  // Each tree is a shadow, a crown, and a patch of sunlight on the crown.
  light = cell.noise(33) * 30.0 - 10.0
  for (color, shift, size) in [
    (country.ground.css(light: -38.0, opacity: 0.6), 0.4, 1.0),
    (leaves.css(light: light), 0.0, 1.0),
    (leaves.css(light: light + 16.0), -0.25, 0.55),
  ] {
    pen.fill_style = color
    pen.begin_path()
    for (x, y, radius) in trees {
      pen.move_to(x + shift * radius, y + shift * radius)
      pen.arc(x + shift * radius, y + shift * radius, radius * size, 0, tau)
    }

    pen.fill()
  }
}
