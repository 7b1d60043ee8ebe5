// Shapes that the canvas has no single call for.
import browser
import math { tau }
import ../rules/track { Point }
import ./color { Color }

pub type Pen = CanvasRenderingContext2D

pub fn disc(pen: Pen, center: Point, radius: F64, color: Str) {
  pen.fill_style = color
  pen.begin_path()
  pen.arc(center.x, center.y, radius, 0, tau)
  pen.fill()
}

// A soft light that fades to nothing at `radius`.
pub fn glow(pen: Pen, center: Point, radius: F64, color: Color) {
  light = pen.create_radial_gradient(center.x, center.y, 0, center.x, center.y, radius)
  for (reach, opacity) in [(0.0, 1.0), (0.2, 0.6), (0.5, 0.18), (1.0, 0.0)] {
    light.add_color_stop(reach, color.faded(color.a * opacity).css())
  }

  pen.fill_style = light
  pen.fill_rect(center.x - radius, center.y - radius, 2.0 * radius, 2.0 * radius)
}

// Strokes the current path.
pub fn outline(pen: Pen, color: Str, width: F64) {
  pen.stroke_style = color
  pen.line_width = width
  pen.stroke()
}

// Starts a new path through the points.
pub fn trace_line(pen: Pen, points: [Point]) {
  pen.begin_path()
  for at in points { pen.line_to(at.x, at.y) }
}

// Starts a new path round a box with rounded corners.
pub fn trace_box(pen: Pen, center: Point, width: F64, height: F64, radius: F64) {
  pen.begin_path()
  pen.round_rect(center.x - width / 2.0, center.y - height / 2.0, width, height, radius)
}

// Such a box as a value, so that the shape that's drawn is the very one that's pointed at.
pub data Plate { center: Point, size: Point, radius: F64 }

pub fn Plate.trace(self, pen: Pen) { trace_box(pen, @center, @size.x, @size.y, @radius) }

// Whether a pixel is on the plate, or within `margin` of it.
pub fn Plate.covers(self, pixel: Point, margin: F64) -> Bool {
  gap = (pixel - @center).abs() - @size / 2.0
  max(gap.x + @radius, 0.0).hypot(max(gap.y + @radius, 0.0)) <= @radius + margin
}

pub fn fill(pen: Pen, color: Str) {
  pen.fill_style = color
  pen.fill()
}

// Writes text centered on a point. A halo keeps it readable over a busy picture.
pub fn write(pen: Pen, text: Str, center: Point, size: F64, color: Str, halo: Str? = none) {
  pen.font = "700 {size.to_fixed(1)}px system-ui, sans-serif"
  pen.text_align = :center
  pen.text_baseline = :middle
  if halo is some(behind) {
    pen.stroke_style = behind
    pen.line_width = 3
    pen.stroke_text(text, center.x, center.y)
  }

  pen.fill_style = color
  pen.fill_text(text, center.x, center.y)
}
