// Shorthand for the few shapes that everything is drawn from.
import browser
import math { tau }

pub type Pen = CanvasRenderingContext2D

pub const ink = "#2b2320"

// The columns that are being drawn. Anything that's outside them is skipped.
pub data Span { from: F64, to: F64 }

pub fn Span.touches(self, x: F64, radius: F64) -> Bool { @from - radius <= x <= @to + radius }

pub fn oval(pen: Pen, color: Str, x: F64, y: F64, x_radius: F64, y_radius: F64) {
  pen.fill_style = color
  pen.begin_path()
  pen.ellipse(x, y, x_radius, y_radius, 0, 0, tau)
  pen.fill()
}

pub fn ring(pen: Pen, color: Str, width: F64, x: F64, y: F64, radius: F64) {
  begin_stroke(pen, color, width)
  pen.arc(x, y, radius, 0, tau)
  pen.stroke()
}

pub fn box(pen: Pen, color: Str, x: F64, y: F64, width: F64, height: F64, radius: F64 = 0.0) {
  pen.fill_style = color
  pen.begin_path()
  pen.round_rect(x, y, width, height, radius)
  pen.fill()
}

pub fn polygon(pen: Pen, color: Str, corners: [(F64, F64)]) {
  pen.fill_style = color
  pen.begin_path()
  for (x, y) in corners { pen.line_to(x, y) }
  pen.fill()
}

pub fn line(pen: Pen, color: Str, width: F64, points: [(F64, F64)]) {
  begin_stroke(pen, color, width)
  for (x, y) in points { pen.line_to(x, y) }
  pen.stroke()
}

// A level curve, which sags if `sag` is positive and arches if it's negative.
pub fn curve(pen: Pen, color: Str, width: F64, x: F64, y: F64, radius: F64, sag: F64) {
  begin_stroke(pen, color, width)
  pen.move_to(x - radius, y)
  pen.quadratic_curve_to(x, y + sag, x + radius, y)
  pen.stroke()
}

// Fills an outline that's written as an SVG path.
pub fn shape(pen: Pen, color: Str, outline: Str) {
  pen.fill_style = color
  pen.fill(Path2D(outline))
}

// Writes words that are centered on a point. `style` is a CSS font without its family.
pub fn label(pen: Pen, color: Str, style: Str, words: Str, x: F64, y: F64) {
  pen.fill_style = color
  pen.font = "{style} Georgia, 'Liberation Serif', serif"
  pen.text_align = :center
  pen.text_baseline = :middle
  pen.fill_text(words, x, y)
}

// Draws with the origin moved to a point, and puts the pen back afterward.
pub fn at(pen: Pen, x: F64, y: F64, draw: fn()) {
  pen.save()
  pen.translate(x, y)
  draw()
  pen.restore()
}

fn begin_stroke(pen: Pen, color: Str, width: F64) {
  pen.stroke_style = color
  pen.line_width = width
  pen.line_cap = :round
  pen.line_join = :round
  pen.begin_path()
}
