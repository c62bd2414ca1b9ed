// Small shapes that all the drawings use. One pixel of the canvas is one centimeter of the field.
import browser
import math { tau }
import ../rules/geometry { Point, Segment }
import ../rules/layout { field_height, field_width }

pub type Pen = CanvasRenderingContext2D

pub fn cover(pen: Pen, color: Str) {
  pen.fill_style = color
  fill_field(pen)
}

pub fn fill_field(pen: Pen) { pen.fill_rect(0, 0, field_width, field_height) }

pub fn oval(pen: Pen, x: F64, y: F64, radius_x: F64, radius_y: F64, color: Str) {
  pen.fill_style = color
  pen.begin_path()
  pen.ellipse(x, y, radius_x, radius_y, 0, 0, tau)
  pen.fill()
}

pub fn disc(pen: Pen, center: Point, radius: F64, color: Str) {
  oval(pen, F64(center.x), F64(center.y), radius, radius, color)
}

pub fn polygon(pen: Pen, corners: [Point], color: Str) {
  pen.fill_style = color
  pen.begin_path()
  for corner in corners { pen.line_to(corner.x, corner.y) }
  pen.fill()
}

pub fn polyline(pen: Pen, points: [Point], width: F64, color: Str) {
  pen.begin_path()
  for point in points { pen.line_to(point.x, point.y) }
  stroke_with(pen, width, color)
}

pub fn rule(pen: Pen, line: Segment, width: F64, color: Str) {
  polyline(pen, [line.from, line.to], width, color)
}

pub fn stroke_with(pen: Pen, width: F64, color: Str) {
  pen.line_cap = :round
  pen.line_join = :round
  pen.line_width = width
  pen.stroke_style = color
  pen.stroke()
}

// A word on a rounded tag.
pub fn label(pen: Pen, text: Str, center: Point, size: F64, ink: Str, paper: Str) {
  set_font(pen, size)
  (width, height) = (pen.measure_text(text).width + size * 0.9, size * 1.45)
  pen.fill_style = paper
  pen.begin_path()
  pen.round_rect(
    F64(center.x) - width / 2.0,
    F64(center.y) - height / 2.0,
    width,
    height,
    height / 2.0,
  )
  pen.fill()
  write(pen, text, center, size, ink)
}

// The outline keeps the words clear of whatever is under them.
pub fn write_outlined(pen: Pen, text: Str, center: Point, size: F64, ink: Str, outline: Str) {
  set_font(pen, size)
  pen.line_join = :round
  pen.line_width = 10
  pen.stroke_style = outline
  pen.stroke_text(text, center.x, baseline(center, size))
  write(pen, text, center, size, ink)
}

fn write(pen: Pen, text: Str, center: Point, size: F64, ink: Str) {
  set_font(pen, size)
  pen.fill_style = ink
  pen.fill_text(text, center.x, baseline(center, size))
}

fn baseline(center: Point, size: F64) -> F64 { F64(center.y) + size * 0.05 }

fn set_font(pen: Pen, size: F64) {
  pen.font = "700 {size}px ui-rounded, system-ui, sans-serif"
  pen.text_align = :center
  pen.text_baseline = :middle
}
