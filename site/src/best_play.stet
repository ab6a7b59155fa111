// What the search has to find, for the claims to judge it by. None of this ever runs.
import ./judgment { estimate, final_value, win_value }
import ./position { Move, Position }
import ./score { Outcome }

// A position's value to the troupe that's to move, if both play their best for `depth` turns. This
// tries every line with its real queues, and prunes and remembers nothing.
pub spec fn worth(position: Position, depth: Int) -> Int {
  decreases (max(depth, 0), 1, 0)
  claim result.abs() <= win_value - position.turn

  if position.has_run_out() { return final_value(position) }
  if depth <= 0 { return estimate(position) }
  moves = position.moves()
  if moves.is_empty() { final_value(position) } else { best_among(position, moves, depth) }
}

spec fn best_among(position: Position, moves: [Move], depth: Int) -> Int {
  require depth > 0 and moves.size > 0 and every move in moves { position.allows(move) }
  decreases (depth, 0, moves.size)
  claim every move in moves { -worth(position.after(move), depth - 1) <= result }
  claim any move in moves { -worth(position.after(move), depth - 1) == result }

  first = -worth(position.after(moves[0]), depth - 1)
  if moves.size == 1 { first } else { max(first, best_among(position, moves[1..], depth)) }
}

pub spec fn worth_of_move(position: Position, move: Move, depth: Int) -> Int {
  require position.allows(move)

  -worth(position.after(move), depth - 1)
}

pub proof fn is_worth_its_best_move(position: Position, depth: Int) {
  require depth > 0 and not position.moves().is_empty()

  claim every move: Move {
    if position.allows(move) {
      worth_of_move(position, move, depth) <= worth(position, depth)
    }
  }

  claim any move: Move {
    position.allows(move) and worth_of_move(position, move, depth) == worth(position, depth)
  }

  prove worth(position, depth) == best_among(position, position.moves(), depth)
}

// If some move would end the match with a win, then so does any move that's best.
pub proof fn best_move_never_misses_a_win(
  position: Position,
  depth: Int,
  best: Move,
  winning: Move,
) {
  require depth > 0 and position.allows(best) and position.allows(winning)
  require worth_of_move(position, best, depth) == worth(position, depth)
  require position.after(winning).has_run_out()
  require position.after(winning).score.outcome() == :won(position.to_move())

  claim position.after(best).outcome() == :won(position.to_move())

  is_worth_its_best_move(position, depth)
  spec won = position.after(winning)
  spec next = position.after(best)
  only_a_loss_is_worst(won, depth - 1)
  only_a_loss_is_worst(next, depth - 1)
}

proof fn only_a_loss_is_worst(position: Position, depth: Int) {
  spec loss = Outcome.won(position.to_move().rival())
  spec is_worst = worth(position, depth) <= position.turn - win_value
  claim if position.has_run_out() and position.score.outcome() == loss { is_worst }
  claim if is_worst { position.outcome() == loss }
}
