// What's in the way of an initial, or of an arrow and its label, and what it costs to cross each
// thing.
import ../position { Position }
import ../spot { all_spots }
import ./guides { tag_at, warning_at }
import ./layout { Area, Point, picture_height, picture_width, place_of, point }
import ./lettering { Lettering }
import ./theater { coordinate_areas }

// Each of the first three outweighs any amount of what's below it.
const unreadable = 1_000_000.0
const misleading = 10_000.0
pub const untidy = 500.0
const covered_figure = 8.0
const hidden_dot = 1.5

const head_reach = point(7.0, 7.0)

// `words` has the floor's letters and numbers, the tags, the places for warnings, the initials and
// the labels. A star may show on any of the `marks`. The last three are the parts of the arrows so
// far.
pub type Crowd {
  lettering: Lettering,
  words: List<Area> = [],
  marks: List<Area> = [],
  dancers: List<Area> = [],
  shadows: List<Area> = [],
  labels: List<Area> = [],
  heads: List<Area> = [],
  dots: List<Area> = [],
}

// Room is left for every warning that could show, so the Warnings switch moves no arrow.
pub fn Crowd.new(position: Position, lettering: Lettering) -> Crowd {
  dancers = position.dancers.filter(dancer => dancer.is_on_stage)
  everyone = dancers.map(dancer => place_of(dancer.spot()))
  var crowd = Crowd {
    lettering,
    words: coordinate_areas(lettering),
    marks: all_spots.map(spot => dot_area(place_of(spot).point())),
  }

  for i, dancer in dancers {
    crowd.words.push(tag_at(everyone[i], everyone, lettering))
    if dancer.role.troupe == position.to_move() { crowd.words.push(warning_at(everyone[i])) }
    (feet, shadow) = (everyone[i].point(), place_of(dancer.shadow()).point())
    crowd.dancers.push(Area { center: feet + point(0.0, -50.0), reach: point(20.0, 50.0) })
    crowd.shadows.push(Area { center: shadow + point(20.0, -32.0), reach: point(16.0, 20.0) })
  }

  crowd
}

pub fn Crowd.add_initial(edit self, center: Point) {
  @words.push(Area { center, reach: @lettering.initial })
}

// A mark has to stay clear for an arrow's head, and an initial on a dancer could be taken for hers.
pub fn Crowd.cost_of_initial(self, center: Point) -> F64 {
  area = Area { center, reach: @lettering.initial }
  unreadable * (overlaps(area, @words) + overlaps(area, @heads))
    + misleading * overlaps(Area { center, reach: @lettering.initial + head_reach }, @marks)
    + covered_figure * overlaps(area, @dancers)
    + untidy * min(overlaps(area, @dots), 1.0)
}

pub fn Crowd.add(edit self, arc: [Point], label: Point) {
  @words.push(@area_of(label))
  @labels.push(@area_of(label))
  @heads.push(head_area(arc))
  @dots.append(arc.map(dot_area))
}

pub fn Crowd.cost_of_label(self, label: Point, arc: [Point]) -> F64 {
  area = @area_of(label)
  is_lost = area.overlaps(head_area(arc)) or not is_in_picture(area)
  from_middle = (label - arc[arc.size / 2]).length()
  unreadable * (overlaps(area, @words) + overlaps(area, @heads) + (if is_lost { 1.0 } else { 0.0 }))
    + cost_of_crossing([area], @dots)
    + covered_figure * (
      overlaps(area, @marks) + overlaps(area, @dancers) + overlaps(area, @shadows)
    )
    + from_middle / 50.0
}

// This is what the arc costs wherever its label goes.
pub fn Crowd.cost_of_arc(self, arc: [Point]) -> F64 {
  head = head_area(arc)
  dots = arc.map(dot_area)
  is_lost = not dots.all(is_in_picture)
  unreadable * (overlaps(head, @words) + (if is_lost { 1.0 } else { 0.0 }))
    + cost_of_crossing(@labels, dots)
    + untidy * overlaps(head, @heads)
    + hidden_dot * dots.sum(dot => overlaps(dot, @words) + overlaps(dot, @dots))
}

// An arrow needs a quarter of its dots to be followed.
pub fn Crowd.cost_of_cover(self, label: Point, arc: [Point]) -> F64 {
  dots = arc.map(dot_area)
  showing = dots.count(dot => overlaps(dot, @words) == 0.0 and not dot.overlaps(@area_of(label)))
  if 4 * showing < dots.size { unreadable } else { 0.0 }
}

// A label that another arrow ran through could be taken for that one's, above all if the arrow
// passed through its middle.
fn cost_of_crossing(labels: [Area], dots: [Area]) -> F64 {
  labels.sum(label => {
    if overlaps(label, dots) == 0.0 { return 0.0 }
    middle = Area { center: label.center, reach: point(11.0, 11.0) }
    if overlaps(middle, dots) == 0.0 { misleading } else { 10.0 * misleading }
  })
}

fn overlaps(area: Area, others: [Area]) -> F64 { F64(others.count(other => other.overlaps(area))) }

fn is_in_picture(area: Area) -> Bool {
  area.reach.x < area.center.x < picture_width - area.reach.x
    and area.reach.y < area.center.y < picture_height - area.reach.y
}

fn Crowd.area_of(self, label: Point) -> Area { Area { center: label, reach: @lettering.label } }
fn dot_area(dot: Point) -> Area { Area { center: dot, reach: point(4.0, 4.0) } }

fn head_area(arc: [Point]) -> Area {
  Area { center: arc[arc.size - 1] + heading_of(arc) * 4.0, reach: head_reach }
}

// The way that an arc's end points, with a length of 1.
pub fn heading_of(arc: [Point]) -> Point {
  last_stretch = arc[arc.size - 1] - arc[arc.size - 2]
  last_stretch * (1.0 / last_stretch.length())
}
