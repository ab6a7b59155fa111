// Where the floor is in the picture. The painter and the buttons over the canvas both go by this.
import ../spot { Spot, stage_size }

pub const picture_width = 1000.0
pub const picture_height = 860.0

pub const ring_line_width = 3.0

const front_edge = 790.0
const front_cell_width = 146.0
const foreshortening = 0.055
const horizon_distance = 2420.0

// A point of the picture, with y pointing down.
pub data Point { x: F64 = 0.0, y: F64 = 0.0 }
pub Point is vector

// A rectangle of the picture, which reaches so far each way from its center.
pub data Area { center: Point, reach: Point }

const picture_reach = Point { x: picture_width / 2.0, y: picture_height / 2.0 }
pub const whole_picture = Area { center: picture_reach, reach: picture_reach }

// A place on the floor, which may be between marks.
pub data Place { column: F64 = 0.0, row: F64 = 0.0 }
pub Place is vector

pub const center_stage = Place { column: F64(stage_size - 1) / 2.0, row: F64(stage_size - 1) / 2.0 }

pub fn point(x: F64, y: F64) -> Point { Point { x, y } }

pub fn Point.length(self) -> F64 { @x.hypot(@y) }

pub fn Area.corner(self) -> Point { @center - @reach }
pub fn Area.size(self) -> Point { @reach * 2.0 }

// The same area, measured from another's top left corner in percent of that one's width and height.
pub fn Area.in_percent_of(self, outer: Area) -> Area {
  Area {
    center: (@center - outer.corner()).in_percent_of(outer.size()),
    reach: @reach.in_percent_of(outer.size()),
  }
}

fn Point.in_percent_of(self, whole: Point) -> Point { point(@x / whole.x, @y / whole.y) * 100.0 }

pub fn Area.overlaps(self, other: Area) -> Bool {
  (@center.x - other.center.x).abs() < @reach.x + other.reach.x
    and (@center.y - other.center.y).abs() < @reach.y + other.reach.y
}

pub fn place_of(spot: Spot) -> Place { Place { column: F64(spot.column), row: F64(spot.row) } }

pub fn Place.toward(self, other: Place, share: F64) -> Place { self + (other - self) * share }

// How large things look there, where the front edge is 1.
pub fn Place.scale(self) -> F64 { 1.0 / (1.0 + foreshortening * (@row + 0.5)) }

pub fn Place.point(self) -> Point {
  Point {
    x: picture_width / 2.0 + (@column - center_stage.column) * front_cell_width * @scale(),
    y: front_edge - horizon_distance * (1.0 - @scale()),
  }
}

pub fn floor_point(column: F64, row: F64) -> Point { Place { column, row }.point() }

// The rectangle round a mark. Together they tile the floor.
pub fn square_at(place: Place) -> Area {
  (column, row) = (place.column, place.row)
  top_left = point(floor_point(column - 0.5, row).x, floor_point(column, row + 0.5).y)
  bottom_right = point(floor_point(column + 0.5, row).x, floor_point(column, row - 0.5).y)
  Area { center: (top_left + bottom_right) * 0.5, reach: (bottom_right - top_left) * 0.5 }
}

// The oval that rings a mark, as far as the middle of its line.
pub fn ring_at(place: Place) -> Area {
  Area { center: place.point(), reach: point(32.0, 20.0) * place.scale() }
}
