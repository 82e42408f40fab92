// The letters and numbers on the canvas. Sizes are in units of one goose.
import browser
import math { pi, tau }
import ../rules/formation { Side, arm_length, letter }
import ../rules/route { starting_energy }
import ../wording { signed }
import ./layout { Layout, Point }
import ./paint { Pen, cream, even_color, fill_circle, gain_color, gold, ink, loss_color, write }
import ./scene { Member, Scene }

fn color_of(change: Int) -> Str {
  if change > 0 { gain_color } else if change < 0 { loss_color } else { even_color }
}

// The outline of the V, with the day's change in each empty place.
pub fn draw_places(pen: Pen, layout: Layout, scene: Scene) {
  weather = scene.weather else return
  if scene.is_flying { return }
  for side in Side.all {
    draw_arm(pen, layout, side, side == scene.draft.side, weather.windward() == side)
  }

  draw_captions(pen, layout)
  next = scene.draft.formation.next_place(scene.draft.side)
  for (place, change) in scene.open_places() {
    draw_place(pen, layout.spot(place, 0), layout.unit(), change, place == next)
  }
}

// A later day is a sketch: it's paler, inside a dashed edge, and named in the corner.
pub fn draw_pencil_marks(pen: Pen, layout: Layout, scene: Scene) {
  day = scene.later_day else return
  pen.fill_style = "rgb(255 250 240 / 0.4)"
  pen.fill_rect(0, 0, layout.width, layout.height)
  pen.stroke_style = ink
  pen.line_width = 2.0
  pen.line_cap = :butt
  pen.set_line_dash([8.0, 6.0])
  pen.stroke_rect(2, 2, layout.width - 4.0, layout.height - 4.0)
  pen.set_line_dash([])

  size = max(layout.unit() * 0.18, 11.0)
  (width, height) = (size * 11.0, size * 1.9)
  (left, top) = (size * 0.7, layout.height - size * 0.7 - height)
  pen.fill_style = ink
  pen.begin_path()
  pen.round_rect(left, top, width, height, [height / 2.0])
  pen.fill()
  write(pen, "PLANNING DAY {day + 1}", left + width / 2.0, top + height / 2.0, size, cream)
}

fn draw_captions(pen: Pen, layout: Layout) {
  (unit, lead) = (layout.unit(), layout.lead())
  size = max(unit * 0.125, 9.0)
  for side in Side.all {
    at = layout.in_arm(side, arm_length - 1)
    write(pen, side.name.upper_ascii(), at.x + unit * 0.58 + size * 1.7, at.y, size, ink)
  }

  write(pen, "← SOUTH", lead.x - unit * 0.2, lead.y - unit * 0.95, size, ink)
}

fn draw_arm(pen: Pen, layout: Layout, side: Side, is_chosen: Bool, is_windward: Bool) {
  (lead, end) = (layout.lead(), layout.in_arm(side, arm_length - 1))
  color = if is_windward { "255 150 135" } else { "255 255 255" }
  pen.stroke_style = "rgb({color} / {if is_chosen { 0.58 } else { 0.3 }})"
  pen.line_width = layout.unit() * 0.66
  pen.line_cap = :round
  pen.begin_path()
  pen.move_to(lead.x, lead.y)
  pen.line_to(end.x, end.y)
  pen.stroke()
}

fn draw_place(pen: Pen, at: Point, unit: F64, change: Int, is_next: Bool) {
  radius = unit * 0.25
  if is_next {
    pen.fill_style = ink
    fill_circle(pen, at.x, at.y, radius * 1.14)
  }

  pen.fill_style = if is_next { cream } else { "rgb(255 250 240 / 0.88)" }
  fill_circle(pen, at.x, at.y, radius)
  write(pen, signed(change), at.x, at.y, max(unit * 0.2, 12.0), color_of(change))
}

// The letter on a goose's back, which turns gold once it has led, in a ring that shows its energy.
pub fn draw_badge(pen: Pen, at: Point, unit: F64, member: Member) {
  radius = unit * 0.19
  pen.fill_style = ink
  fill_circle(pen, at.x, at.y, radius * 1.28)
  pen.fill_style = if member.has_led { gold } else { cream }
  fill_circle(pen, at.x, at.y, radius)
  write(pen, letter(member.goose), at.x, at.y, radius * 1.4, ink)

  energy = member.energy else return
  share = min(F64(energy) / F64(starting_energy), 1.0)
  pen.stroke_style = if share > 0.6 {
    "#63d69a"
  } else if share > 0.3 {
    "#ffa940"
  } else {
    "#ff6552"
  }

  pen.line_width = radius * 0.17
  pen.line_cap = :butt
  pen.begin_path()
  pen.arc(at.x, at.y, radius * 1.14, -pi / 2.0, -pi / 2.0 + tau * share)
  pen.stroke()
}

// A tag under a goose, with its energy on the left and the day's change on the right. At home it
// has only the energy, and on an unchecked day only the change.
pub fn draw_tag(pen: Pen, at: Point, unit: F64, member: Member, shows_change: Bool) {
  size = max(unit * 0.155, 11.0)
  (half, height) = (size * 1.85, size * 1.4)
  y = at.y + unit * 0.25 + height / 2.0
  pen.fill_style = if member.energy is none {
    color_of(member.change)
  } else if member.would_wear_out() {
    loss_color
  } else {
    ink
  }

  pen.begin_path()
  pen.round_rect(at.x - half, y - height / 2.0, half * 2.0, height, [height / 2.0])
  pen.fill()
  energy = member.energy else return write(pen, signed(member.change), at.x, y, size, cream)
  if not shows_change { return write(pen, "{energy}", at.x, y, size, cream) }

  pen.fill_style = color_of(member.change)
  pen.begin_path()
  pen.round_rect(at.x, y - height / 2.0, half, height, [0.0, height / 2.0, height / 2.0, 0.0])
  pen.fill()
  write(pen, "{energy}", at.x - half * 0.46, y, size, cream)

  // A bare 0 beside a 10 would read as 100.
  change = if member.change == 0 { "±0" } else { signed(member.change) }
  write(pen, change, at.x + half * 0.46, y, size, cream)
}
