// The parts of the picture that stand still: the backdrop, the floor and the curtains.
import browser
import ../spot { all_spots, stage_size }
import ./brush { Pen, fade, fill_oval, fill_shape, glow, lamplight, rgb, stroke_lines, write }
import ./layout {
  Area, Point, center_stage, floor_point, picture_height, picture_width, place_of, point,
}
import ./lettering { Lettering }

const back_wall = 172.0
const apron = 826.0
const gold = "#c9973f"

pub fn paint_set(pen: Pen) {
  paint_backdrop(pen)
  pen.fill_style = fade(pen, back_wall, "#553a4a", apron, "#714a44")
  pen.fill_rect(0, back_wall, picture_width, picture_height)
  for plank in -9..27 {
    column = F64(plank) / 3.0 - 0.5
    stroke_lines(pen, [floor_point(column, -1.0), floor_point(column, 5.72)], "#1c0c1626", 1.2)
  }
}

// A night sky over hills, with the sun on one side and the moon on the other.
fn paint_backdrop(pen: Pen) {
  pen.fill_style = fade(pen, 0.0, "#0c0c2c", back_wall, "#46306a")
  pen.fill_rect(0, 0, picture_width, back_wall)
  for i in 0..70 {
    size = 0.7 + F64(i % 3) * 0.4
    fill_oval(pen, point(F64(i * 379 % 1000), F64(i * i * 37 % 140)), size, size, "#ffffff99")
  }

  glow(pen, point(270.0, 136.0), 90.0, 70.0, rgb(255, 150, 70), 0.3)
  fill_oval(pen, point(270.0, 136.0), 27.0, 27.0, "#ffbd66")
  glow(pen, point(730.0, 98.0), 52.0, 52.0, rgb(150, 200, 255), 0.22)
  fill_oval(pen, point(730.0, 98.0), 19.0, 19.0, "#dcecff")
  hills = List.filled_by(51, i => {
    x = F64(i) * 20.0
    point(x, 148.0 + 9.0 * (x / 63.0).sin() + 5.0 * (x / 27.0).cos())
  })

  fill_shape(pen, hills + [point(picture_width, back_wall), point(0.0, back_wall)], "#191230")
}

// The squares, and the pool of light in the middle where roses are earned.
pub fn paint_marks(pen: Pen) {
  for spot in all_spots {
    place = place_of(spot)
    if (spot.column + spot.row) % 2 == 1 {
      fill_shape(pen, square(place.column, place.row, 0.5), "#ffe2b812")
    }

    fill_oval(pen, place.point(), 4.0, 2.6, "#ffe9c755")
  }

  stroke_lines(pen, square(center_stage.column, center_stage.row, 3.0), "#f3d08a55", 2.0)
  glow(pen, center_stage.point(), 210.0, 165.0, lamplight, 0.26)
  lit = square(center_stage.column, center_stage.row, 1.0)
  fill_shape(pen, lit, lamplight.css(0.07))
  stroke_lines(pen, lit, lamplight.css(0.35), 1.5)
}

// The columns' letters and the rows' numbers, and where each is written.
const coordinates: List<(Text, Point)> = List.filled_by(
  stage_size,
  i => ("{Char("abcdef"[i])}", floor_point(F64(i), -0.62)),
) + List.filled_by(stage_size, i => ("{i + 1}", floor_point(-0.62, F64(i))))

fn coordinate_size(lettering: Lettering) -> F64 { max(19.0, lettering.least_size) }

pub fn coordinate_areas(lettering: Lettering) -> List<Area> {
  reach = point(7.0, 10.0) * (coordinate_size(lettering) / 19.0)
  coordinates.map(((_, at)) => Area { center: at, reach })
}

pub fn paint_coordinates(pen: Pen, lettering: Lettering) {
  for (text, at) in coordinates {
    write(pen, text, at, coordinate_size(lettering), "#f3d8b0aa")
  }
}

fn square(column: F64, row: F64, reach: F64) -> List<Point> {
  corners = [(-1.0, -1.0), (1.0, -1.0), (1.0, 1.0), (-1.0, 1.0), (-1.0, -1.0)]
  corners.map(((right, up)) => floor_point(column + right * reach, row + up * reach))
}

pub fn paint_proscenium(pen: Pen) {
  paint_curtain(pen)
  pen.save()
  pen.transform(-1, 0, 0, 1, picture_width, 0)
  paint_curtain(pen)
  pen.restore()
  paint_valance(pen)
  paint_footlights(pen)
}

// Each fold hangs from the top, and is gathered toward the wings.
fn paint_curtain(pen: Pen) {
  for fold in reverse 1..=7 {
    x = F64(fold) * 21.0
    pen.begin_path()
    pen.move_to(0, 0)
    pen.line_to(x, 0)
    pen.bezier_curve_to(x, 220, x * 0.7, 400, x * 0.2, 500)
    pen.quadratic_curve_to(x * 0.28, 660, x * 0.2, apron)
    pen.line_to(0, apron)
    pen.fill_style =
      fade(pen, 0.0, "#3d0818", 520.0, if fold % 2 == 1 { "#921b34" } else { "#661026" })
    pen.fill()
    pen.stroke_style = "#1e030c66"
    pen.line_width = 3
    pen.stroke()
  }

  stroke_lines(pen, [point(0.0, 492.0), point(35.0, 502.0)], gold, 8.0)
}

// `raised` goes from 0, when it hides the stage, to 1.
pub fn paint_front_curtain(pen: Pen, raised: F64) {
  hem = apron * (1.0 - raised)
  for fold in 0..40 {
    x = F64(fold) * 25.0
    fill_oval(pen, point(x + 12.5, hem), 13.0, 9.0, gold)
    pen.fill_style =
      fade(pen, 0.0, "#3d0818", apron, if fold % 2 == 1 { "#921b34" } else { "#661026" })
    pen.fill_rect(x, 0, 30, hem)
  }
}

fn paint_valance(pen: Pen) {
  for swag in 0..7 {
    center = point((F64(swag) + 0.5) * picture_width / 7.0, -6.0)
    fill_oval(pen, center, 92.0, 60.0, gold)
    for fold, color in ["#86182f", "#5c0e22", "#7a152b", "#4a0a1b"] {
      fill_oval(pen, center, 90.0 - F64(fold) * 6.0, 56.0 - F64(fold) * 12.0, color)
    }
  }
}

fn paint_footlights(pen: Pen) {
  lamps = List.filled_by(7, i => point(53.0 + F64(i) * 149.0, apron))
  for lamp in lamps { glow(pen, lamp, 60.0, 34.0, lamplight, 0.22) }

  pen.fill_style = "#170a12"
  pen.fill_rect(0, apron, picture_width, picture_height)
  stroke_lines(pen, [point(0.0, apron), point(picture_width, apron)], gold, 3.0)
  for lamp in lamps {
    fill_oval(pen, lamp, 15.0, 9.0, "#fff1c9")
    fill_oval(pen, lamp + point(0.0, 4.0), 17.0, 9.0, "#8a6229")
  }
}
