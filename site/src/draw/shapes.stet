// The pen's operations, for points that are Vectors.
import browser
import math { tau }
import ../colors { Color }
import ../rules/vector { Vector }

pub type Pen = CanvasRenderingContext2D

// Begins a path.
pub fn circle(pen: Pen, center: Vector, radius: F64) {
  pen.begin_path()
  pen.arc(center.x, center.y, radius, 0, tau)
}

// Begins a path.
pub fn lines(pen: Pen, points: [Vector]) {
  pen.begin_path()
  for point in points { pen.line_to(point.x, point.y) }
}

pub fn fill(pen: Pen, color: Color, opacity: F64 = 1.0) {
  pen.fill_style = color.css(opacity: opacity)
  pen.fill()
}

pub fn stroke(pen: Pen, color: Color, width: F64, opacity: F64 = 1.0) {
  pen.line_cap = :round
  pen.line_join = :round
  pen.line_width = width
  pen.stroke_style = color.css(opacity: opacity)
  pen.stroke()
}

// Strokes the path like a neon tube.
pub fn neon_stroke(pen: Pen, color: Color, width: F64, opacity: F64 = 1.0) {
  stroke(pen, color, width * 5.0, opacity: opacity * 0.12)
  stroke(pen, color, width * 2.5, opacity: opacity * 0.22)
  stroke(pen, color, width, opacity: opacity)
}

// Fills a circle with one color. Each stop is a fraction of the radius, and the opacity there.
pub fn glow(pen: Pen, center: Vector, radius: F64, color: Color, stops: [(F64, F64)]) {
  gradient = pen.create_radial_gradient(center.x, center.y, 0, center.x, center.y, radius)
  for (offset, opacity) in stops { gradient.add_color_stop(offset, color.css(opacity: opacity)) }
  pen.fill_style = gradient
  circle(pen, center, radius)
  pen.fill()
}

// Centered text, with a dark edge that keeps it readable over a shoal.
pub fn label(pen: Pen, text: Str, at: Vector, color: Color, size: F64) {
  pen.font = "700 {size}px ui-rounded, system-ui, sans-serif"
  pen.text_align = :center
  pen.text_baseline = :middle
  pen.line_join = :round
  pen.line_width = 5
  pen.stroke_style = colors.deep.css(opacity: 0.9)
  pen.stroke_text(text, at.x, at.y)
  pen.fill_style = color.css()
  pen.fill_text(text, at.x, at.y)
}
