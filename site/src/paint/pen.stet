// Shapes that all the painters use.
import browser
import math { tau }
import ../geometry { Vec }

pub type Pen = CanvasRenderingContext2D

pub const ink = "#2a1f33"

pub fn disc(pen: Pen, color: Str, x: F64, y: F64, radius: F64) {
  oval(pen, color, x, y, radius, radius)
}

pub fn oval(pen: Pen, color: Str, x: F64, y: F64, across: F64, down: F64, angle: F64 = 0.0) {
  pen.fill_style = color
  pen.begin_path()
  pen.ellipse(x, y, across, down, angle, 0, tau)
  pen.fill()
}

pub fn slab(pen: Pen, color: Str, x: F64, y: F64, width: F64, height: F64, rounding: F64 = 0.0) {
  pen.fill_style = color
  pen.begin_path()
  pen.round_rect(x, y, width, height, rounding)
  pen.fill()
}

// Starts a path through the points.
fn trace_points(pen: Pen, points: [Vec]) {
  pen.begin_path()
  for point in points { pen.line_to(point.x, point.y) }
}

pub fn polygon(pen: Pen, color: Str, points: [Vec]) {
  pen.fill_style = color
  trace_points(pen, points)
  pen.fill()
}

pub fn line(pen: Pen, color: Str, width: F64, points: [Vec]) {
  trace_points(pen, points)
  outline(pen, color, width)
}

// Strokes the current path, which is the last shape that was painted.
pub fn outline(pen: Pen, color: Str, width: F64) {
  pen.stroke_style = color
  pen.line_width = width
  pen.stroke()
}

// A light that fades to nothing at `radius`. `rgb` is three numbers, such as "255 220 150".
pub fn glow(pen: Pen, rgb: Str, strength: F64, x: F64, y: F64, radius: F64) {
  light = pen.create_radial_gradient(x, y, 0, x, y, radius)
  light.add_color_stop(0, "rgb({rgb} / {strength})")
  light.add_color_stop(1, "rgb({rgb} / 0)")
  pen.fill_style = light
  pen.fill_rect(x - radius, y - radius, 2.0 * radius, 2.0 * radius)
}

// Centers text at a point. It's set large and scaled down, since browsers round tiny fonts.
pub fn letters(pen: Pen, color: Str, text: Str, x: F64, y: F64, size: F64) {
  pen.save()
  pen.translate(x, y)
  pen.scale(size / 40.0, size / 40.0)
  pen.font = "900 40px 'Arial Rounded MT Bold', Arial, sans-serif"
  pen.text_align = :center
  pen.text_baseline = :middle
  pen.fill_style = color
  pen.fill_text(text, 0, 0)
  pen.restore()
}

// A number from 0 to 1 that looks random, but is always the same for the same seed.
pub fn scatter(seed: Int) -> F64 { ((F64(seed) * 12.9898).sin() * 43758.5453).floor_mod(1.0) }
