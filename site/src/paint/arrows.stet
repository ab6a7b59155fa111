// The dotted arrows, one for each step that a shadow has yet to take.
import browser
import ../cast { Troupe }
import ../dancer { Dancer }
import ../position { Position }
import ./brush { Pen, color_of, fill_oval, fill_shape, stroke_lines, write }
import ./layout { Point, place_of, point }

// `cues` is how many more it will be until the shadow takes this step.
data Arrow { troupe: Troupe, cues: Int, arc: List<Point>, label: Point }

pub fn paint_pending_steps(pen: Pen, position: Position) {
  arrows = arrows_in(position)
  for arrow in arrows { paint_arrow(pen, arrow) }

  for arrow in arrows {
    fill_oval(pen, arrow.label, 23.0, 14.0, "#1d1020")
    write(pen, "in {arrow.cues}", arrow.label, 16.0, color_of(arrow.troupe).css())
  }
}

// Each label goes where its arrow is clearest of the dancers, their shadows and the other labels.
fn arrows_in(position: Position) -> List<Arrow> {
  dancers = position.dancers.filter(dancer => dancer.is_on_stage)
  var taken = List<Point>()
  for dancer in dancers {
    feet = place_of(dancer.spot()).point()
    taken.extend([feet + point(-25.0, 25.0), feet + point(25.0, 25.0), feet + point(0.0, -55.0)])
    taken.push(place_of(dancer.shadow()).point() + point(20.0, -30.0))
  }

  var arrows = List<Arrow>()
  for dancer in dancers {
    for cues in 1..dancer.trail.size {
      (from, to) = (dancer.trail[cues - 1], dancer.trail[cues])
      if from == to { continue }
      arc = arc_between(place_of(from).point(), place_of(to).point(), cues)
      label = clearest(places_for_label(arc, dancers, arrows), taken)
      taken.push(label)
      arrows.push(Arrow { troupe: dancer.role.troupe, cues, arc, label })
    }
  }

  arrows
}

const nudges = [point(-28.0, 0.0), point(28.0, 0.0), point(0.0, -20.0), point(0.0, 20.0)]

// A label goes on its arrow if there's room, and otherwise beside it. In a crowd, it would sooner
// cover part of a dancer than another label.
fn places_for_label(arc: [Point], dancers: [Dancer], earlier: [Arrow]) -> List<Point> {
  on_arc = arc[2..10].filter(it => not covers_label(it, earlier) and not covers_dancer(it, dancers))
  if not on_arc.is_empty() { return on_arc }

  beside = arc[2..10].flat_map(it => nudges.map(nudge => it + nudge))
  readable = beside.filter(it => not covers_label(it, earlier))
  clear = readable.filter(it => not covers_dancer(it, dancers))
  if not clear.is_empty() { clear } else if not readable.is_empty() { readable } else { beside }
}

fn covers_label(label: Point, arrows: [Arrow]) -> Bool {
  arrows.any(it => (label.x - it.label.x).abs() < 42.0 and (label.y - it.label.y).abs() < 25.0)
}

// This counts the place of a warning, to the right of her head.
fn covers_dancer(label: Point, dancers: [Dancer]) -> Bool {
  dancers.any(dancer => {
    gap = label - place_of(dancer.spot()).point()
    -110.0 < gap.y < 10.0 and -40.0 < gap.x < (if gap.y < -58.0 { 68.0 } else { 40.0 })
  })
}

fn clearest(choices: [Point], taken: [Point]) -> Point {
  choices.min_by(choice => taken.sum(other => crowding(choice, other)))
    else panic("an arc has points")
}

fn crowding(one: Point, other: Point) -> F64 { (-(one - other).length() / 25.0).exp() }

// An arrow bows to one side, so that it can't be mistaken for a ribbon or hidden by one. Later
// steps bow further, since a queue can hold the same step twice.
fn arc_between(from: Point, to: Point, cues: Int) -> List<Point> {
  along = to - from
  aside = point(-along.y, along.x) * (F64(16 + 16 * cues) / along.length())
  List.filled_by(13, i => {
    share = F64(i + 1) / 15.0
    from + along * share + aside * (4.0 * share * (1.0 - share))
  })
}

fn paint_arrow(pen: Pen, arrow: Arrow) {
  color = color_of(arrow.troupe).css()
  pen.set_line_dash([1.0, 9.0])
  stroke_lines(pen, arrow.arc, color, 3.5)
  pen.set_line_dash(List<F64>())

  end = arrow.arc[arrow.arc.size - 1]
  heading = end - arrow.arc[arrow.arc.size - 2]
  tip = heading * (7.0 / heading.length())
  barb = point(-tip.y, tip.x)
  fill_shape(pen, [end + tip * 1.8, end + barb, end - barb], color)
}
