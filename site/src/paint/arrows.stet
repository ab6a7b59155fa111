// The dotted arrows, one for each step that a shadow has yet to take.
import browser
import ../cast { Troupe }
import ../position { Position }
import ./brush { Pen, color_of, fill_badge, fill_shape, ink, stroke_lines }
import ./clutter { Crowd, heading_of }
import ./layout { Area, Point, place_of, point }
import ./lettering { Lettering }

// `cues` is how many more it will be until the shadow takes this step.
pub data PendingStep { troupe: Troupe, cues: Int, from: Point, to: Point }

// The label is one of the arc's own points, and the head begins where the arc ends.
pub data Arrow { troupe: Troupe, cues: Int, arc: List<Point>, label: Point }

pub fn paint_pending_steps(pen: Pen, arrows: [Arrow], lettering: Lettering) {
  for arrow in arrows { paint_arrow(pen, arrow) }

  for arrow in arrows {
    color = color_of(arrow.troupe).css()
    fill_badge(pen, Area { center: arrow.label, reach: lettering.label }, ink)
    lettering.write(pen, "in {arrow.cues}", arrow.label, 16.0, color)
  }
}

pub fn steps_in(position: Position) -> List<PendingStep> {
  var steps = List<PendingStep>()
  for dancer in position.dancers.filter(it => it.is_on_stage) {
    trail = dancer.trail.map(spot => place_of(spot).point())
    for cues in 1..trail.size {
      (from, to) = (trail[cues - 1], trail[cues])
      if from != to {
        steps.push(PendingStep { troupe: dancer.role.troupe, cues, from, to })
      }
    }
  }

  steps
}

// An arrow bows to one side, so that it can't be mistaken for a ribbon or hidden by one, and `lean`
// moves the bow along it. It ends at most `gap` short of its mark. The least gap puts its head on
// the mark, where there's never a tag.
data Shape { bow: F64, lean: F64, gap: F64 }

const usual_gap = 38.0
const shapes = all_shapes()

fn all_shapes() -> List<Shape> {
  var all = List<Shape>()
  for bow in List.filled_by(17, i => F64(16 + 8 * i)).flat_map(it => [it, -it]) {
    for lean in [0.0, 24.0, -24.0, 48.0, -48.0] {
      for gap in [usual_gap, 22.0, 7.0] { all.push(Shape { bow, lean, gap }) }
    }
  }

  all
}

// Later steps usually bow further, since a queue can hold the same step twice.
fn Shape.oddness(self, cues: Int) -> F64 {
  (@bow.abs() - F64(16 + 16 * cues)).abs() / 8.0
    + (if @bow > 0.0 { 0.0 } else { 3.0 })
    + @lean.abs()
    + (usual_gap - @gap) / 15.0
}

pub data Route { arrow: Arrow, cost: F64 }

pub fn clearest_route(step: PendingStep, crowd: Crowd) -> Route {
  var best: Route? = none
  for shape in shapes.sorted_by(it => it.oddness(step.cues)) {
    oddness = shape.oddness(step.cues)
    if best is some(route) and route.cost <= oddness { break }
    arc = arc_of(step, shape)

    // Finding the label's place is the slow part, and most arcs can be ruled out without it.
    bare_cost = oddness + crowd.cost_of_arc(arc)
    if best is some(route) and route.cost <= bare_cost { continue }
    label = arc[2..22].min_by(it => crowd.cost_of_label(it, arc)) else panic("an arc has points")
    cost = bare_cost + crowd.cost_of_label(label, arc) + crowd.cost_of_cover(label, arc)
    if best is some(route) and route.cost <= cost { continue }
    best = Route { arrow: Arrow { troupe: step.troupe, cues: step.cues, arc, label }, cost }
  }

  best else panic("there are shapes")
}

fn arc_of(step: PendingStep, shape: Shape) -> List<Point> {
  along = step.to - step.from
  aside = (point(-along.y, along.x) * shape.bow + along * shape.lean) * (1.0 / along.length())

  // However far it bows, its ends stay near their own marks.
  first = min(1.0 / 15.0, 24.0 / (along + aside * 4.0).length())
  last = 1.0 - min(2.0 / 15.0, shape.gap / (along - aside * 4.0).length())
  List.filled_by(25, i => {
    share = first + (last - first) * F64(i) / 24.0
    step.from + along * share + aside * (4.0 * share * (1.0 - share))
  })
}

// It has a dark edge, since it may cross a tutu of its own color.
fn paint_arrow(pen: Pen, arrow: Arrow) {
  color = color_of(arrow.troupe).css()
  pen.set_line_dash([1.0, 9.0])
  stroke_lines(pen, arrow.arc, ink, 6.0)
  stroke_lines(pen, arrow.arc, color, 3.5)
  pen.set_line_dash(List<F64>())

  end = arrow.arc[arrow.arc.size - 1]
  tip = heading_of(arrow.arc) * 7.0
  barb = point(-tip.y, tip.x)
  head = [end + tip * 1.8, end + barb, end - barb, end + tip * 1.8]
  stroke_lines(pen, head, ink, 2.5)
  fill_shape(pen, head, color)
}
