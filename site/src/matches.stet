// A match, and who is dancing it.
import ./performance { Performance }
import ./position { Position }
import ./search { Opponent }

// The opponent is none when two people are playing.
pub data Match { opponent: Opponent?, performance: Performance }

pub fn Match.new(opponent: Opponent?) -> Match {
  Match { opponent, performance: Performance(Position.opening()) }
}

// The last turn that a person took. Undo goes back to it, and a match without one isn't kept.
pub fn Match.last_players_turn(self) -> Int? {
  @performance.moves.find_last_where(move => @opponent?.troupe != move.role.troupe)
}
