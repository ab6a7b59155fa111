// Where the floor is in the picture. The painter and the buttons over the canvas both go by this.
import ../spot { Spot, stage_size }

pub const picture_width = 1000.0
pub const picture_height = 860.0

pub const ring_line_width = 3.0

const front_edge = 790.0
const front_cell_width = 146.0
const foreshortening = 0.055
const horizon_distance = 2420.0

// A point of the picture, with y pointing down.
pub data Point { x: F64 = 0.0, y: F64 = 0.0 }
pub Point is vector

// A rectangle of the picture, which reaches so far each way from its center.
pub data Area { center: Point, reach: Point }

// A place on the floor, which may be between marks.
pub data Place { column: F64 = 0.0, row: F64 = 0.0 }
pub Place is vector

pub const center_stage = Place { column: F64(stage_size - 1) / 2.0, row: F64(stage_size - 1) / 2.0 }

pub fn point(x: F64, y: F64) -> Point { Point { x, y } }

pub fn Point.length(self) -> F64 { @x.hypot(@y) }

pub fn Area.overlaps(self, other: Area) -> Bool {
  (@center.x - other.center.x).abs() < @reach.x + other.reach.x
    and (@center.y - other.center.y).abs() < @reach.y + other.reach.y
}

pub fn place_of(spot: Spot) -> Place { Place { column: F64(spot.column), row: F64(spot.row) } }

pub fn Place.toward(self, other: Place, share: F64) -> Place { self + (other - self) * share }

// How large things look there, where the front edge is 1.
pub fn Place.scale(self) -> F64 { 1.0 / (1.0 + foreshortening * (@row + 0.5)) }

pub fn Place.point(self) -> Point {
  Point {
    x: picture_width / 2.0 + (@column - center_stage.column) * front_cell_width * @scale(),
    y: front_edge - horizon_distance * (1.0 - @scale()),
  }
}

pub fn floor_point(column: F64, row: F64) -> Point { Place { column, row }.point() }

// The oval that rings a mark, as far as the middle of its line.
pub fn ring_at(place: Place) -> Area {
  Area { center: place.point(), reach: point(32.0, 20.0) * place.scale() }
}
