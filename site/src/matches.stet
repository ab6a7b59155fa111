// A match, and who is dancing it.
import ./cast { Role }
import ./performance { Opening, Performance }
import ./search { Opponent }

// The opponent is none when two people are playing.
pub data Match { opponent: Opponent?, performance: Performance }

pub fn Match.new(opponent: Opponent?, opening: Opening) -> Match {
  Match { opponent, performance: Performance.open(opening) }
}

// The same players, each with the other's troupe. A casting has to be finished to carry over.
pub fn Match.return_match(self) -> Match {
  require @performance.next_to_enter() is none

  claim result.opponent?.level == @opponent?.level
  claim if @opponent is some(rival) { result.opponent?.troupe != rival.troupe }
  claim result.performance.moves.is_empty()
  claim result.performance.casting == @performance.casting?.exchanged()

  Match {
    opponent: @opponent.map(it => Opponent { ..it, troupe: it.troupe.rival() }),
    performance: match @performance.casting {
      some(casting) => Performance.cast(casting.exchanged())
      none => Performance.open(:classic)
    },
  }
}

// The performance as it was before a person's last move or entrance. Undo goes back to it, and a
// match without one isn't kept.
pub fn Match.before_players_move(self) -> Performance? {
  var earlier = copy @performance
  if earlier.moves.find_last_where(move => @is_players(move.role)) is some(turn) {
    earlier.rewind(turn)
    return earlier
  }

  var casting = try earlier.casting
  casting.rewind(try casting.entrances.find_last_where(entrance => @is_players(entrance.role)))
  Performance.cast(casting)
}

fn Match.is_players(self, role: Role) -> Bool { @opponent?.troupe != role.troupe }
