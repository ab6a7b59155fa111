// A close-up for the rules, in which Giselle goes round Myrtha over and over.
import browser
import ../performance { Performance }
import ../staging { move_of, stage }
import ./brush { Pen }
import ./company
import ./lettering { Lettering }
import ./pose { resting }
import ./scene { scene_at }
import ./theater

const demonstration = go_round()
const zoom_percent = 115

fn go_round() -> Performance {
  var performance = Performance(stage("giselle b1, myrtha c1, nikiya f6"))
  for direction in ["giselle c2", "nikiya e6", "giselle d1"] {
    if not performance.play(move_of(direction)) { panic("the demonstration breaks the rules") }
  }

  performance
}

pub fn paint_demonstration(pen: Pen, seconds: F64) {
  // Two steps take a second each, and the catch takes three. A stopped clock shows the catch.
  time = (seconds + 3.5) % 6.0
  playhead = if time < 2.0 { time } else { min(2.0 + (time - 2.0) / 3.0, 3.0) }
  scene = scene_at(demonstration, playhead, _ => resting)

  zoom = F64(zoom_percent) / 100.0
  pen.transform(zoom, 0, 0, zoom, 0, -555)
  theater.paint_set(pen)
  theater.paint_marks(pen)
  theater.paint_coordinates(pen, Lettering.for_canvas(pen.canvas.client_width * zoom_percent / 100))
  company.paint_shadows(pen, scene)
  company.paint_dancers(pen, scene)
}
