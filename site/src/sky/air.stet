// The weather between the ground and the geese: its light, its clouds and its wind.
import browser
import math { tau }
import ../rules/weather { Weather }
import ./country { Color }
import ./layout { Layout, Point }
import ./paint { Pen, fill_circle, mixed, noise, wrapped }

// `wind` is in geese per second, and `rising` is how strong the thermals are, from 0 to 1.
pub data Mood { wind: Point, haze: Color, rising: F64 = 0.0 }

// `drift` is how far the wind has carried the air.
pub data Air { mood: Mood = mood_of(:calm), drift: Point = Point { x: 0.0, y: 0.0 } }

fn mood_of(weather: Weather) -> Mood {
  (x, y) = match weather {
    :calm | :thermals => (0.0, 0.0)
    :tailwind => (-3.0, 0.0)
    :headwind => (5.0, 0.0)
    :west_wind => (0.6, 3.2)
    :east_wind => (0.6, -3.2)
  }

  (red, green, blue) = match weather {
    :calm | :tailwind => (255.0, 252.0, 235.0)
    :thermals => (255.0, 222.0, 160.0)
    :headwind => (30.0, 40.0, 95.0)
    :west_wind | :east_wind => (205.0, 225.0, 245.0)
  }

  Mood {
    wind: Point { x, y },
    haze: Color { red, green, blue },
    rising: if weather == :thermals { 1.0 } else { 0.0 },
  }
}

// Turns toward this weather by the share `turn`, and blows for `seconds`.
pub fn Air.advance(edit self, weather: Weather, turn: F64, seconds: F64) {
  goal = mood_of(weather)
  @mood = Mood {
    wind: @mood.wind.toward(goal.wind, turn),
    haze: @mood.haze.mixed_with(goal.haze, turn),
    rising: mixed(@mood.rising, goal.rising, turn),
  }

  @drift = Point { x: @drift.x + @mood.wind.x * seconds, y: @drift.y + @mood.wind.y * seconds }
}

pub fn draw_air(pen: Pen, layout: Layout, air: Air, distance: F64, time: F64) {
  pen.fill_style = air.mood.haze.css(opacity: 0.17)
  pen.fill_rect(0, 0, layout.width, layout.height)
  for index in 0..5 { draw_cloud(pen, layout, air, distance, index) }
  draw_wind(pen, layout, air)
  if air.mood.rising > 0.02 { draw_thermals(pen, layout, air.mood.rising, time) }
}

// Where a thing that's been carried this far is, if it comes back in at the opposite edge.
fn afloat(layout: Layout, index: Int, carried: Point, margin: F64) -> Point {
  (width, height) = (layout.width + 2.0 * margin, layout.height + 2.0 * margin)
  Point {
    x: wrapped(noise(index, 1, 0) * width + carried.x * layout.unit(), width) - margin,
    y: wrapped(noise(index, 2, 0) * height + carried.y * layout.unit(), height) - margin,
  }
}

fn draw_cloud(pen: Pen, layout: Layout, air: Air, distance: F64, index: Int) {
  unit = layout.unit()
  carried = Point {
    x: distance * (0.018 + 0.002 * F64(index)) + air.drift.x * 0.08,
    y: air.drift.y * 0.08,
  }

  at = afloat(layout, index + 100, carried, unit * 2.5)
  for puff in 0..4 {
    x = at.x + unit * (F64(puff) - 1.5) * 0.65
    y = at.y + unit * (noise(index, puff, 3) - 0.5) * 0.7
    radius = unit * (0.7 + 0.6 * noise(index, puff, 4))
    mist = pen.create_radial_gradient(x, y, radius * 0.2, x, y, radius)
    mist.add_color_stop(0, "rgb(255 255 255 / 0.42)")
    mist.add_color_stop(1, "rgb(255 255 255 / 0)")
    pen.fill_style = mist
    fill_circle(pen, x, y, radius)
  }
}

fn draw_wind(pen: Pen, layout: Layout, air: Air) {
  (unit, wind) = (layout.unit(), air.mood.wind)
  pen.stroke_style = "rgb(255 255 255 / {min(wind.x.hypot(wind.y) * 0.2, 0.6)})"
  pen.line_width = max(unit * 0.022, 1.2)
  pen.line_cap = :round
  pen.begin_path()
  for index in 0..44 {
    pace = 0.6 + 0.8 * noise(index, 5, 0)
    at = afloat(layout, index, Point { x: air.drift.x * pace, y: air.drift.y * pace }, unit * 1.5)
    (dx, dy) = (wind.x * pace * unit * 0.2, wind.y * pace * unit * 0.2)
    pen.move_to(at.x, at.y)
    pen.quadratic_curve_to(
      at.x - dx * 0.5 + dy * 0.08,
      at.y - dy * 0.5 + dx * 0.08,
      at.x - dx,
      at.y - dy,
    )
  }

  pen.stroke()
}

// Seen from above, warm air rises as curls that turn, widen and fade.
fn draw_thermals(pen: Pen, layout: Layout, strength: F64, time: F64) {
  pen.line_width = max(layout.unit() * 0.025, 1.2)
  for index in 0..9 {
    age = wrapped(time * 0.16 + F64(index) / 9.0, 1.0)
    at = afloat(layout, index + 200, Point { x: time * 0.2, y: 0.0 }, layout.unit())
    pen.stroke_style = "rgb(255 244 205 / {strength * 3.2 * age * (1.0 - age)})"
    for ring in 1..=3 {
      start = time * 0.7 + F64(ring) * 2.1
      pen.begin_path()
      pen.arc(at.x, at.y, layout.unit() * F64(ring) * (0.08 + 0.2 * age), start, start + tau * 0.55)
      pen.stroke()
    }
  }
}
