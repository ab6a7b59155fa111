// The few shapes that the whole picture is made of.
import browser
import math { tau }
import ../cast { Troupe }
import ./layout { Area, Point }

pub type Pen = CanvasRenderingContext2D

pub data Color { red: Int, green: Int, blue: Int }

pub fn rgb(red: Int, green: Int, blue: Int) -> Color { Color { red, green, blue } }

pub const lamplight = rgb(255, 226, 170)

// The dark that sets off a troupe's color, in tags, labels and arrows.
pub const ink = "#1d1020"

pub table color_of(troupe: Troupe) -> Color {
  :sun  => rgb(255, 184, 77)
  :moon => rgb(143, 208, 255)
}

pub fn Color.css(self, opacity: F64 = 1.0) -> Text {
  "rgb({@red} {@green} {@blue} / {opacity.to_fixed(3)})"
}

pub fn trace_lines(pen: Pen, points: [Point]) {
  pen.begin_path()
  for point in points { pen.line_to(point.x, point.y) }
}

pub fn stroke_lines(pen: Pen, points: [Point], color: Str, width: F64) {
  trace_lines(pen, points)
  pen.stroke_style = color
  pen.line_width = width
  pen.stroke()
}

pub fn fill_shape(pen: Pen, points: [Point], color: Str) {
  trace_lines(pen, points)
  pen.fill_style = color
  pen.fill()
}

pub fn fill_oval(pen: Pen, center: Point, half_width: F64, half_height: F64, color: Str) {
  pen.begin_path()
  pen.ellipse(center.x, center.y, half_width, half_height, 0, 0, tau)
  pen.fill_style = color
  pen.fill()
}

// The area with its corners rounded, for a word to be written on.
pub fn fill_badge(pen: Pen, area: Area, color: Str) {
  (corner, size) = (area.corner(), area.size())
  pen.begin_path()
  pen.round_rect(corner.x, corner.y, size.x, size.y, 11.0)
  pen.fill_style = color
  pen.fill()
}

pub fn stroke_oval(
  pen: Pen,
  center: Point,
  half_width: F64,
  half_height: F64,
  color: Str,
  width: F64,
) {
  pen.begin_path()
  pen.ellipse(center.x, center.y, half_width, half_height, 0, 0, tau)
  pen.stroke_style = color
  pen.line_width = width
  pen.stroke()
}

// A soft oval of light, which fades to nothing at its edge.
pub fn glow(
  pen: Pen,
  center: Point,
  half_width: F64,
  half_height: F64,
  color: Color,
  opacity: F64,
) {
  pen.save()
  pen.translate(center.x, center.y)
  pen.scale(half_width, half_height)
  light = pen.create_radial_gradient(0, 0, 0, 0, 0, 1)
  light.add_color_stop(0, color.css(opacity))
  light.add_color_stop(0.65, color.css(opacity * 0.6))
  light.add_color_stop(1, color.css(0.0))
  pen.fill_style = light
  pen.fill_rect(-1, -1, 2, 2)
  pen.restore()
}

// A fill that goes from one color at `top` to another at `bottom`.
pub fn fade(pen: Pen, top: F64, top_color: Str, bottom: F64, bottom_color: Str) -> CanvasGradient {
  gradient = pen.create_linear_gradient(0, top, 0, bottom)
  gradient.add_color_stop(0, top_color)
  gradient.add_color_stop(1, bottom_color)
  gradient
}

pub fn write(pen: Pen, text: Str, center: Point, size: F64, color: Str) {
  pen.font = "600 {size.to_fixed(0)}px system-ui, sans-serif"
  pen.text_align = :center
  pen.text_baseline = :middle
  pen.fill_style = color
  pen.fill_text(text, center.x, center.y)
}
