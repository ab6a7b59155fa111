// Puts the picture of a game together, from the back to the front.
import browser
import ../performance { Performance }
import ./brush { Pen }
import ./company
import ./scene { scene_at }
import ./theater

pub fn paint_game(pen: Pen, performance: Performance, playhead: F64) {
  scene = scene_at(performance, playhead)
  theater.paint_set(pen)
  theater.paint_marks(pen)
  company.paint_shadows(pen, scene)
  company.paint_dancers(pen, scene)
  theater.paint_proscenium(pen)
}
