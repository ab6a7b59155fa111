// What's written on a stage that's at rest: whose each shadow is, and where it's going.
import browser
import random
import ../cast { Role }
import ../performance { Performance }
import ../playhead { position_at }
import ./arrows { Arrow, PendingStep, clearest_route, paint_pending_steps, steps_in }
import ./brush { Pen, color_of, fill_badge, ink }
import ./clutter { Crowd, untidy }
import ./layout { Area, Point, point }
import ./lettering { Lettering }
import ./pose { resting }
import ./scene { scene_at }

pub data Initial { role: Role, center: Point }
pub data Labels { initials: List<Initial> = [], arrows: List<Arrow> = [] }

type Need = initial(role: Role, feet: Point) | arrow(PendingStep)

const max_tries = 12

// Each initial and arrow takes the clearest place that's left. If one finds no room, they start
// over with that one first. This is too slow to do at every frame.
pub fn labels_at(performance: Performance, playhead: F64, lettering: Lettering) -> Labels {
  position = position_at(performance, playhead)
  apart = scene_at(performance, playhead, _ => resting).figures.filter(it => it.separation() > 0.0)
  var needs = apart.map(it => Need.initial(it.role, it.shadow.place.point()))
    + steps_in(position).map(step => Need.arrow(step))

  var tries = List<(Labels, F64)>()
  var orders = List<List<Need>>(), rng = random.new(0)
  for _ in 0..max_tries {
    // Two that keep pushing each other out would otherwise use up all the tries.
    if orders.has(needs) { rng.shuffle(edit needs) }
    orders.push(needs)
    (labels, costs) = lay_out(needs, Crowd(position, lettering))
    tries.push((labels, costs.sum()))
    squeezed = costs.find_where(cost => cost >= untidy) else break
    need = needs.remove(squeezed)
    needs.insert(0, need)
  }

  tries.min_by(((_, cost)) => cost)?.0 else panic("there is a first try")
}

// Also returns what each need cost.
fn lay_out(needs: [Need], take crowd: Crowd) -> (Labels, List<F64>) {
  var labels = Labels {}, costs = List<F64>()
  for need in needs {
    match need {
      :initial(role, feet) => {
        (center, cost) = clearest_place(feet, crowd)
        crowd.add_initial(center)
        labels.initials.push(Initial { role, center })
        costs.push(cost)
      }
      :arrow(step) => {
        route = clearest_route(step, crowd)
        crowd.add(route.arrow.arc, route.arrow.label)
        labels.arrows.push(route.arrow)
        costs.push(route.cost)
      }
    }
  }

  (labels, costs)
}

// An initial is at the shadow's knee if there's room. Even in the back row it stays on her square.
const knee = point(32.0, -16.0)

const offsets: List<Point> = List
  .filled_by(27 * 21, i => point(F64(i % 27 - 13), F64(i / 27 - 10)) * 4.0)
  .filter(offset => offset.y.abs() + offset.x.abs() / 6.0 < 41.0)
  .sorted_by(offset => (offset - knee).length())

fn clearest_place(feet: Point, crowd: Crowd) -> (Point, F64) {
  var best = (feet + knee, crowd.cost_of_initial(feet + knee))
  for offset in offsets {
    oddness = (offset - knee).length() / 10.0
    if best.1 <= oddness { break }
    cost = oddness + crowd.cost_of_initial(feet + offset)
    if cost < best.1 { best = (feet + offset, cost) }
  }

  best
}

pub fn paint_labels(pen: Pen, labels: Labels, lettering: Lettering) {
  paint_pending_steps(pen, labels.arrows, lettering)
  for initial in labels.initials {
    color = color_of(initial.role.troupe).css()
    rim = Area { center: initial.center, reach: lettering.initial }
    fill_badge(pen, rim, color)
    fill_badge(pen, Area { ..rim, reach: rim.reach - point(1.5, 1.5) }, ink)
    lettering.write(pen, initial.role.initial(), initial.center, 16.0, color)
  }
}
