// How large the stage's words are. The picture shrinks with the canvas, so on a smaller canvas they
// take more of it, to stay in type of at least 9 pixels.
import browser
import ../cast { Role }
import ./brush { Pen, write }
import ./layout { Point, point }

// `from_width` is the canvas's, in pixels, and the rest are in the picture's units. No word is
// smaller than `least_size`. The last three are how far each reaches from its center.
pub table Lettering | from_width: Int | least_size: F64 | tag: Point | label: Point
    | initial: Point {
  small  | 610 | 15.0 | point(48.0, 12.5) | point(23.0, 14.0) | point(14.0, 14.0)
  medium | 480 | 19.0 | point(55.5, 14.0) | point(26.0, 14.0) | point(14.0, 14.0)
  large  | 0   | 28.0 | point(33.0, 15.0) | point(34.0, 15.0) | point(18.0, 16.0)
}

pub fn Lettering.for_canvas(width: Int) -> Lettering {
  Lettering.all.first_where(it => width >= it.from_width) else :large
}

pub fn Lettering.write(self, pen: Pen, text: Str, center: Point, usual_size: F64, color: Str) {
  size = max(usual_size, @least_size)

  // Capitals and digits would otherwise look too high.
  write(pen, text, center + point(0.0, size / 12.0), size, color)
}

// In large type, a whole name wouldn't stay on her square.
pub fn Lettering.name_for(self, role: Role) -> Text {
  if self == :large { role.initial() } else { role.title }
}

// A window of 360 pixels has a canvas of 348, or 333 beside a scroll bar. A canvas's width is
// rounded, so it may be half a pixel less.
test "from a phone's width up, the smallest word is in type of at least 9 pixels" {
  for width in 330..=2000 {
    expect Lettering.for_canvas(width).least_size * (F64(width) - 0.5) / 1000.0 >= 9.0
  }
}
