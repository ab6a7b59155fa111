// Puts the picture of a game together, from the back to the front.
import browser
import ../performance { Performance }
import ../position { Position }
import ./brush { Pen }
import ./company
import ./guides {
  Guides, paint_name_tags, paint_pending_steps, paint_preview, paint_targets, paint_warnings,
}
import ./pose { crown, ready }
import ./scene { Scene, scene_at, turn_at }
import ./theater

pub fn paint_game(pen: Pen, performance: Performance, playhead: F64, guides: Guides, seconds: F64) {
  position = performance.now()
  is_settled = turn_at(performance, playhead) == performance.moves.size
  var scene = scene_at(performance, playhead)
  if is_settled and guides.is_players_turn { stand_ready(edit scene, position, guides, seconds) }

  theater.paint_set(pen)
  theater.paint_marks(pen)
  paint_targets(pen, position, guides)
  company.paint_shadows(pen, scene)
  if is_settled { paint_pending_steps(pen, position) }
  paint_name_tags(pen, scene)
  paint_preview(pen, position, guides)
  company.paint_dancers(pen, scene)
  if is_settled { paint_warnings(pen, scene, guides) }
  theater.paint_proscenium(pen)
}

// The dancers who may move raise an arm, and the one who has been chosen raises both.
fn stand_ready(edit scene: Scene, position: Position, guides: Guides, seconds: F64) {
  for edit figure in scene.figures {
    if guides.selected == figure.role {
      figure.body.pose = crown
    } else if figure.role.troupe == position.to_move() {
      breath = (2.0 * seconds + F64(Int(figure.role))).sin()
      figure.body.pose = figure.body.pose.toward(ready, 0.92 + 0.08 * breath)
    }
  }
}
