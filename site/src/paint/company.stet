// Draws everyone in a scene, with their shadows and ribbons.
import browser
import ./ballerina { paint_dancer, paint_shadow }
import ./brush { Pen, color_of, fill_oval, glow, stroke_lines }
import ./layout { point }
import ./scene { Burst, Figure, Scene }

pub fn paint_shadows(pen: Pen, scene: Scene) {
  for figure in scene.figures {
    // At her feet it's an ordinary shadow. It stands out once it has been left behind.
    apart = figure.separation()
    paint_shadow(
      pen,
      figure.role.troupe,
      figure.shadow,
      figure.opacity * (0.25 + 0.75 * apart),
      0.8 * apart,
    )
  }

  for figure in scene.figures {
    if figure.ribbon > 0.0 { paint_ribbon(pen, figure) }
  }
}

fn paint_ribbon(pen: Pen, figure: Figure) {
  ends = [figure.shadow.place.point(), figure.body.place.point()]
  color = color_of(figure.role.troupe)
  opacity = figure.ribbon * figure.opacity
  width = 1.0 + figure.flare
  stroke_lines(pen, ends, color.css(0.12 * opacity), 26.0 * width)
  stroke_lines(pen, ends, color.css(0.25 * opacity), 15.0 * width)
  stroke_lines(pen, ends, color.css(opacity), 7.0 * width)
  if figure.flare > 0.0 { stroke_lines(pen, ends, "#fff", 6.0 * figure.flare) }
}

pub fn paint_dancers(pen: Pen, scene: Scene) {
  // Those at the back go first, and anyone in the air passes in front.
  for figure in scene.figures.sorted_by(it => it.body.lift / 100.0 - it.body.place.row) {
    paint_dancer(pen, figure.role.troupe, figure.body, figure.opacity)
  }

  for burst in scene.bursts { paint_burst(pen, burst) }
}

fn paint_burst(pen: Pen, burst: Burst) {
  color = color_of(burst.role.troupe.rival())
  center = burst.place.point()
  left = 1.0 - burst.progress
  spread = 1.0 - left * left * left
  glow(pen, center, 40.0 + 110.0 * spread, 25.0 + 70.0 * spread, color, 0.5 * left * left)
  for i in 0..36 {
    angle = F64(i) * 2.4
    flight = point(angle.cos(), angle.sin()) * (spread * (50.0 + F64(i * 29 % 90)))
    fall = point(0.0, 70.0 * burst.progress * burst.progress - 50.0)
    size = (2.5 + F64(i % 3)) * left
    fill_oval(
      pen,
      center + flight + fall,
      size,
      size,
      if i % 2 == 0 { "#fff" } else { color.css() },
    )
  }
}
