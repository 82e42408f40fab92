// Small shapes and colors that all the drawing shares.
import browser
import math { tau }

pub type Pen = CanvasRenderingContext2D

pub const ink = "#1d2b33"
pub const cream = "#fffaf0"
pub const gold = "#ffd166"
pub const gain_color = "#1f7a4d"
pub const loss_color = "#c2372a"
pub const even_color = "#5d6b73"

pub fn fill_circle(pen: Pen, x: F64, y: F64, radius: F64) { fill_oval(pen, x, y, radius, radius) }

pub fn fill_oval(pen: Pen, x: F64, y: F64, radius_x: F64, radius_y: F64) {
  pen.begin_path()
  pen.ellipse(x, y, radius_x, radius_y, 0, 0, tau)
  pen.fill()
}

// A canvas keeps only pixels, so its text goes through this port, where a test can read it.
pub port Lettering {
  fill_text(pen: Pen, text: Str, x: F64, y: F64)
}

pub data CanvasLettering {}

pub CanvasLettering is Lettering {
  fn fill_text(self, pen: Pen, text: Str, x: F64, y: F64) { pen.fill_text(text, x, y) }
}

// Writes bold text, centered on the point.
pub fn write(pen: Pen, text: Str, x: F64, y: F64, size: F64, color: Str) {
  pen.font = "700 {size}px system-ui, sans-serif"
  pen.text_align = :center
  pen.text_baseline = :middle
  pen.fill_style = color
  Lettering.fill_text(pen, text, x, y + size * 0.06)
}

// A number from 0 to 1 that looks random, but is always the same for the same arguments.
pub fn noise(a: Int, b: Int, c: Int) -> F64 {
  wave = (F64(a) * 127.1 + F64(b) * 311.7 + F64(c) * 74.7).sin() * 43_758.5453
  wave - wave.floor()
}

pub fn mixed(from: F64, to: F64, share: F64) -> F64 { from + (to - from) * share }

// Wraps a value into the range from 0 to `length`.
pub fn wrapped(value: F64, length: F64) -> F64 { value - (value / length).floor() * length }
