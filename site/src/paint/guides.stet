// The chalk on the floor, which helps a player and which an audience doesn't see.
import browser
import math { tau }
import ../cast { Role }
import ../dancer { Dancer }
import ../foresight { Prospect }
import ../position { Move, Position }
import ../score { Outcome }
import ../spot { Spot }
import ./ballerina { paint_dancer, paint_shadow }
import ./brush {
  Color, Pen, color_of, fill_badge, fill_oval, fill_shape, glow, ink, lamplight, rgb, stroke_lines,
  stroke_oval,
}
import ./layout { Area, Place, Point, place_of, point, ring_at, ring_line_width }
import ./lettering { Lettering }
import ./pose { crown }
import ./scene { Figure, Scene, Stance }

pub data Guides {
  // Whether the picture has caught up with the last move.
  is_settled: Bool,
  is_players_turn: Bool,
  outcome: Outcome?,
  selected: Role?,
  aim: Spot?,
  prospects: List<Prospect>,
  endangered: List<Role>,
  hint: Move?,
  // During a casting, who is next, and the marks where a person may bring her on.
  entering: Role?,
  entrances: List<Spot>,
}

const alarm = rgb(255, 72, 104)

fn point_of(spot: Spot) -> Point { place_of(spot).point() }

// A dancer's tag has her name, and how late her shadow is. It's under her feet, or across her legs
// if someone stands in front of her. Either way it stays on her own square, and so off the others.
pub fn tag_at(place: Place, everyone: [Place], lettering: Lettering) -> Area {
  is_behind_someone = everyone.has(place - Place { row: 1.0 })
  Area {
    center: place.point() + point(0.0, if is_behind_someone { -24.0 } else { 25.0 }),
    reach: lettering.tag,
  }
}

// A warning is at her waist. Any higher, it would seem to go with whoever is behind her.
pub fn warning_at(place: Place) -> Area {
  Area { center: place.point() + point(24.0, -54.0), reach: point(14.0, 14.0) }
}

pub fn paint_name_tags(pen: Pen, scene: Scene, lettering: Lettering) {
  everyone = scene.figures.map(figure => figure.body.place)
  for figure in scene.figures {
    paint_name_tag(pen, figure, tag_at(figure.body.place, everyone, lettering), lettering)
  }
}

fn paint_name_tag(pen: Pen, figure: Figure, tag: Area, lettering: Lettering) {
  color = color_of(figure.role.troupe).css()
  delay = tag.center + point(tag.reach.x - tag.reach.y, 0.0)
  band = Area { ..tag, reach: tag.reach - point(0.0, 1.5) }
  name = lettering.name_for(figure.role)
  pen.global_alpha = figure.opacity
  fill_badge(pen, band, ink)
  lettering.write(pen, name, tag.center - point(band.reach.y, 0.0), 15.0, color)
  fill_oval(pen, delay, tag.reach.y, tag.reach.y, color)
  lettering.write(pen, "{figure.delay}", delay, 19.0, ink)
  pen.global_alpha = 1
}

pub fn paint_targets(pen: Pen, position: Position, guides: Guides) {
  role = guides.selected else return
  dancer = position.dancer(role) else return
  color = color_of(role.troupe)
  glow(pen, point_of(dancer.spot()), 70.0, 45.0, color, 0.6)
  if guides.hint is some(move) { glow(pen, point_of(move.to), 70.0, 45.0, lamplight, 0.8) }
  for prospect in guides.prospects {
    if prospect.move.role == role { paint_target(pen, prospect) }
  }
}

// She's shown faintly on the ringed mark that's aimed at.
pub fn paint_entrances(pen: Pen, guides: Guides) {
  role = guides.entering else return
  for spot in guides.entrances { paint_ring(pen, spot, color_of(role.troupe)) }

  if guides.aim is some(aim) and guides.entrances.has(aim) { paint_arrival(pen, role, aim) }
}

// A star marks a catch and a broken red ring marks a risk, so neither depends on color alone.
fn paint_target(pen: Pen, prospect: Prospect) {
  Move { role, to } = prospect.move
  if prospect.risks.is_empty() {
    paint_ring(pen, to, color_of(role.troupe))
  } else {
    paint_ring(pen, to, alarm, is_broken: true)
  }

  if not prospect.catches.is_empty() {
    fill_shape(pen, star(point_of(to), 24.0 * place_of(to).scale()), "#fff")
  }
}

fn paint_ring(pen: Pen, spot: Spot, color: Color, is_broken: Bool = false) {
  Area { center, reach } = ring_at(place_of(spot))
  fill_oval(pen, center, reach.x, reach.y, color.css(0.25))
  if is_broken { pen.set_line_dash([6.0, 9.0]) }
  stroke_oval(pen, center, reach.x, reach.y, color.css(), ring_line_width)
  pen.set_line_dash(List<F64>())
}

fn star(center: Point, radius: F64) -> List<Point> {
  List.filled_by(10, i => {
    angle = tau * F64(i) / 10.0
    center + point(angle.sin(), -angle.cos()) * (if i % 2 == 0 { radius } else { radius * 0.45 })
  })
}

pub fn paint_warnings(pen: Pen, scene: Scene, guides: Guides, lettering: Lettering) {
  for figure in scene.figures {
    if not guides.endangered.has(figure.role) { continue }
    warning = warning_at(figure.body.place)
    fill_oval(pen, warning.center, warning.reach.x, warning.reach.y, alarm.css())
    lettering.write(pen, "!", warning.center, 21.0, "#fff")
  }
}

// Shows how the troupe, its shadows and its ribbons would stand after the move that's aimed at.
pub fn paint_preview(pen: Pen, position: Position, guides: Guides) {
  (some(role), some(to)) = (guides.selected, guides.aim) else return
  move = Move { role, to }
  if not position.allows(move) { return }
  for dancer in position.after(move).dancers {
    if dancer.is_on_stage and dancer.role.troupe == role.troupe { paint_next_shadow(pen, dancer) }
  }

  paint_arrival(pen, role, to)
}

fn paint_arrival(pen: Pen, role: Role, spot: Spot) {
  paint_dancer(pen, role.troupe, Stance { place: place_of(spot), pose: crown }, 0.55)
}

fn paint_next_shadow(pen: Pen, dancer: Dancer) {
  if dancer.shadow() == dancer.spot() { return }
  paint_shadow(pen, dancer.role.troupe, Stance { place: place_of(dancer.shadow()) }, 0.4, 0.8)
  if not dancer.has_ribbon() { return }
  pen.set_line_dash([10.0, 12.0])
  stroke_lines(pen, [point_of(dancer.shadow()), point_of(dancer.spot())], "#ffffffdd", 4.0)
  pen.set_line_dash(List<F64>())
}
