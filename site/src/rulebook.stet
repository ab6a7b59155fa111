// The numbered rules of README.md, for the claims to judge the code by. None of this ever runs.
//
// It repeats the code's numbers and tests on purpose, so that one slip can't change both. It does
// call `is_between`, which has a claim of its own.
import ./cast { Troupe }
import ./dancer { Dancer }
import ./position { Move, Position }
import ./score { Tally }
import ./spot { Spot }

// Rules 1, 4 and 5.
pub spec fn is_legal(position: Position, move: Move) -> Bool {
  move.role.troupe == whose_cue(position)
    and not is_curtain_due(position)
    and not is_occupied(position.dancers, move.to)
    and not is_on_rivals_ribbon(position.dancers, move.role.troupe, move.to)
    and any dancer in position.dancers {
      dancer.role == move.role and dancer.is_on_stage and is_in_reach(dancer.spot(), move.to)
    }
}

// Sun opens, and then the troupes take turns.
spec fn whose_cue(position: Position) -> Troupe {
  if position.turn % 2 == 0 { :sun } else { :moon }
}

// Rule 1: one or two squares along a row, a column or a diagonal.
spec fn is_in_reach(from: Spot, to: Spot) -> Bool {
  (columns, rows) = ((to.column - from.column).abs(), (to.row - from.row).abs())
  (columns, rows) is (1, 0) | (2, 0) | (0, 1) | (0, 2) | (1, 1) | (2, 2)
}

// Rule 3: between a rival and that rival's own shadow.
pub spec fn is_on_rivals_ribbon(dancers: [Dancer], troupe: Troupe, spot: Spot) -> Bool {
  any rival in dancers {
    rival.is_on_stage
      and rival.role.troupe != troupe
      and spot.is_between(rival.spot(), rival.shadow())
  }
}

// Rule 4: a shadow takes up no room, and nor does a dancer who has left.
spec fn is_occupied(dancers: [Dancer], spot: Spot) -> Bool {
  any dancer in dancers { dancer.is_on_stage and dancer.spot() == spot }
}

// Rule 5: three catches, or 24 cues each.
spec fn is_curtain_due(position: Position) -> Bool {
  position.score.sun.catches >= 3 or position.score.moon.catches >= 3 or position.turn >= 2 * 24
}

// Rules 5 and 6: more catches wins, and roses break a tie.
pub spec fn beats(one: Tally, other: Tally) -> Bool {
  one.catches > other.catches or (one.catches == other.catches and one.roses > other.roses)
}
