// What a position is worth to the troupe that's to move, without looking ahead.
import ./cast { Troupe }
import ./position { Position }
import ./spot { Spot, stage_size }

pub const win_value = 1_000_000
const catch_value = 1000
const rose_value = 6

pub fn estimate(position: Position) -> Int {
  // No lead is ever mistaken for a win.
  claim result.abs() < win_value / 2
  claim never panics

  troupe = position.to_move()
  standing(position, troupe) - standing(position, troupe.rival())
}

// The value of a match that's over. A win is better soon, and a loss is better late.
pub fn final_value(position: Position) -> Int {
  claim (result > 0) == (position.score.outcome() == :won(position.to_move()))
  claim (result == 0) == (position.score.outcome() == :drawn)
  claim result == 0 or result.abs() > win_value / 2
  claim never panics

  :won(winner) = position.score.outcome() else return 0
  value = win_value - position.turn
  if winner == position.to_move() { value } else { -value }
}

fn standing(position: Position, troupe: Troupe) -> Int {
  tally = position.score.of(troupe)
  var value = tally.catches * catch_value + tally.roses * rose_value
  for dancer in position.dancers {
    if dancer.is_on_stage and dancer.role.troupe == troupe { value -= off_center(dancer.spot()) }
  }

  value
}

fn off_center(spot: Spot) -> Int {
  (2 * spot.column + 1 - stage_size).abs() + (2 * spot.row + 1 - stage_size).abs()
}
