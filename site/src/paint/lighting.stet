// The lights of the ballet, and the petals that fall at the end.
import browser
import ../performance { Performance }
import ../playhead { turn_at }
import ./brush { Color, Pen, color_of, fade, fill_oval, glow, lamplight, stroke_lines, trace_lines }
import ./layout { Place, picture_height, picture_width, place_of, point }
import ./scene { Scene }

pub fn dim_house(pen: Pen) {
  pen.fill_style = "#07031499"
  pen.fill_rect(0, 0, picture_width, picture_height)
}

// Every step leaves a faint line, so that the whole match builds up on the floor.
pub fn paint_tracery(pen: Pen, performance: Performance, playhead: F64) {
  for turn, move in performance.moves[..turn_at(performance, playhead)] {
    opacity = 0.22 * min(playhead - F64(turn + 1), 1.0)
    ends = [place_of(performance.origin(turn)).point(), place_of(move.to).point()]
    stroke_lines(pen, ends, color_of(move.role.troupe).css(opacity), 2.0)
  }
}

// Two white lights follow the lead. A shadow that's been left behind gets one in its troupe's
// color, since it couldn't be seen in the dark.
pub fn paint_spotlights(pen: Pen, scene: Scene, lead: Place) {
  pen.save()
  pen.global_composite_operation = :lighter
  for figure in scene.figures {
    strength = 0.9 * figure.separation() * figure.opacity
    lamp = if figure.role.troupe == :sun { 330.0 } else { 670.0 }
    if strength > 0.0 {
      paint_beam(pen, lamp, figure.shadow.place, color_of(figure.role.troupe), strength)
    }
  }

  for lamp in [190.0, 810.0] { paint_beam(pen, lamp, lead, lamplight, 0.75) }

  pen.restore()
}

fn paint_beam(pen: Pen, lamp: F64, target: Place, color: Color, strength: F64) {
  pool = target.point()
  reach = point(92.0 * target.scale(), 0.0)
  trace_lines(pen, [point(lamp - 6.0, 0.0), point(lamp + 6.0, 0.0), pool + reach, pool - reach])
  pen.fill_style = fade(pen, 0.0, color.css(0.36 * strength), pool.y, color.css(0.01))
  pen.fill()
  fill_oval(pen, pool, reach.x, reach.x * 0.58, color.css(0.17 * strength))
  glow(pen, pool, reach.x * 1.6, reach.x * 1.15, color, 0.22 * strength)
}

// This goes over the dancers, so that those far from the lead are in half darkness.
pub fn paint_gloom(pen: Pen, lead: Place) {
  center = lead.point() - point(0.0, 50.0)
  gloom = pen.create_radial_gradient(center.x, center.y, 110, center.x, center.y, 380)
  gloom.add_color_stop(0, "#07031400")
  gloom.add_color_stop(1, "#07031480")
  pen.fill_style = gloom
  pen.fill_rect(0, 0, picture_width, picture_height)
}

pub fn paint_petals(pen: Pen, seconds: F64) {
  for i in 0..70 {
    sway = (seconds * 1.5 + F64(i)).sin()
    fallen = (seconds * F64(50 + i * 7 % 45) + F64(i * i * 53)) % picture_height
    pen.save()
    pen.translate(F64(i * 379 % 1000) + 24.0 * sway, fallen)
    pen.rotate(F64(i) + sway)
    fill_oval(
      pen,
      point(0.0, 0.0),
      7.5,
      3.5 + 1.5 * sway,
      if i % 3 == 0 { "#ff9db1" } else { "#dc2f55" },
    )
    pen.restore()
  }
}
