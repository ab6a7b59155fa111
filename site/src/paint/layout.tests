import ../spot { all_spots }

pub fn nearest_mark(to: Point) -> Spot {
  all_spots.min_by(spot => (place_of(spot).point() - to).length()) else panic("there are marks")
}
