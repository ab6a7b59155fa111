// Puts each picture together, from the back to the front.
import browser
import ../performance { Performance }
import ../playhead { turn_at }
import ./acting
import ./brush { Pen }
import ./company
import ./guides {
  Guides, paint_entrances, paint_name_tags, paint_preview, paint_targets, paint_warnings,
}
import ./labels { Labels, paint_labels }
import ./lettering { Lettering }
import ./lighting
import ./pose { resting }
import ./scene { ease, lead_at, scene_at }
import ./theater

pub fn paint_game(
  pen: Pen,
  performance: Performance,
  playhead: F64,
  guides: Guides,
  labels: Labels,
  lettering: Lettering,
  seconds: F64,
) {
  position = performance.now()
  ending = if guides.is_settled { guides.outcome } else { none }
  var scene = scene_at(performance, playhead, _ => resting)
  if ending is some(outcome) {
    acting.take_bows(edit scene, outcome, seconds)
  } else if guides.is_settled and guides.is_players_turn {
    acting.stand_ready(edit scene, position.to_move(), guides.selected, seconds)
  }

  theater.paint_set(pen)
  theater.paint_marks(pen)
  theater.paint_coordinates(pen, lettering)
  paint_targets(pen, position, guides)
  paint_entrances(pen, guides)
  company.paint_shadows(pen, scene)
  paint_preview(pen, position, guides)
  company.paint_dancers(pen, scene)
  if ending is not none { lighting.paint_petals(pen, seconds) }
  theater.paint_proscenium(pen)

  // Whatever has to be read goes in front, where no dancer, petal or curtain can hide it.
  if guides.is_settled { paint_labels(pen, labels, lettering) }
  paint_name_tags(pen, scene, lettering)
  if guides.is_settled { paint_warnings(pen, scene, guides, lettering) }
}

// A playhead below 0 has the curtain on its way up. `labels` is none unless the ballet has
// stopped to be studied, and then the squares show too.
pub fn paint_ballet(
  pen: Pen,
  performance: Performance,
  playhead: F64,
  labels: Labels?,
  lettering: Lettering,
  seconds: F64,
) {
  lead = lead_at(performance, playhead)
  ending = performance.positions[turn_at(performance, playhead)].outcome()
  var scene = scene_at(performance, playhead, acting.corps_pose)
  if ending is some(outcome) { acting.take_bows(edit scene, outcome, seconds) }

  theater.paint_set(pen)
  lighting.dim_house(pen)
  if labels is not none { theater.paint_marks(pen) }
  lighting.paint_tracery(pen, performance, playhead)
  lighting.paint_spotlights(pen, scene, lead)
  company.paint_shadows(pen, scene)
  company.paint_dancers(pen, scene)
  lighting.paint_gloom(pen, lead)
  if ending is not none { lighting.paint_petals(pen, seconds) }
  if playhead < 0.0 { theater.paint_front_curtain(pen, ease(playhead + 1.0)) }
  theater.paint_proscenium(pen)
  if labels is some(shown) {
    theater.paint_coordinates(pen, lettering)
    paint_labels(pen, shown, lettering)
  }
}
