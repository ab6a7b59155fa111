// The opponent: an alpha-beta search over positions, with their pending steps.
import json { Json }
import random
import ./best_play { is_worth_its_best_move, worth, worth_of_move }
import ./cast { Troupe, cast_size }
import ./judgment { estimate, final_value, win_value }
import ./memory { Bound, Memory, Note }
import ./position { Move, Position }
import ./spot { stage_size }

// A level's depth is the most turns that it looks ahead.
pub table Level | title: Str   | depth: Int | reputation: Str {
  understudy    | "Understudy" | 1          | "takes a catch, but never sees one coming."
  soloist       | "Soloist"    | 2          | "thinks about your reply."
  principal     | "Principal"  | 3          | "lays traps."
  prima         | "Prima"      | 6          | "looks up to six turns ahead."
}

pub Level is Json

pub fn Level.next(self) -> Level? { Level.all.get(Int(self) + 1) }

pub data Opponent is Json { level: Level, troupe: Troupe }

// The budget counts positions and not seconds, so a level is as strong on a phone as anywhere.
const position_budget = 120_000

// The depth is 0 if the budget ran out before every move had been tried once.
pub data Choice { move: Move, value: Int, depth: Int, positions_seen: Int }

spec fn Choice.is_best_in(self, position: Position) -> Bool {
  position.allows(@move)
    and @value == worth(position, @depth)
    and @value == worth_of_move(position, @move, @depth)
}

type OutOfBudget {}

type Search {
  memory: Memory = Memory(),
  // How often each move has refuted a line. Trying those first makes the search much smaller.
  refutations: List<Int> = List.filled(cast_size * stage_size * stage_size, 0),
  positions_seen: Int = 0,
  budget: Int,
}

// Looks one turn further at a time, until it reaches max_depth or the budget is spent. The seed
// picks among moves that are equally good.
pub fn choose(
  position: Position,
  max_depth: Int,
  seed: Int,
  budget: Int = position_budget,
) -> Choice? {
  claim (result is none) == position.moves().is_empty()
  claim if result is some(choice) { position.allows(choice.move) }
  claim if result is some(choice) { 0 <= choice.depth <= max(max_depth, 0) }

  // Pruning and memory change nothing, so no position is ever taken for one with another queue.
  claim if result is some(choice) { choice.depth == 0 or choice.is_best_in(position) }

  var moves = position.moves()
  var rng = random.new(seed)
  rng.shuffle(edit moves)
  var choice = Choice { move: try moves.first(), value: 0, depth: 0, positions_seen: 0 }
  var search = Search { budget }
  for depth in 1..=max_depth {
    // The memory can be kept from one round to the next, since each looks further than the last.
    invariant search.memory.stops_by(position.turn + depth)

    (move, value) = search.best_of(position, choice.move, moves, depth) catch _ { break }
    choice = Choice { move, value, depth, positions_seen: search.positions_seen }
    if value.abs() > win_value / 2 or depth >= position.turns_left() { break }
  }

  choice
}

// Tries the favorite first, and keeps it unless another move is strictly better.
fn Search.best_of(
  edit self,
  position: Position,
  favorite: Move,
  moves: [Move],
  depth: Int,
) -> (Move, Int) {
  proved require position.allows(favorite) and every move in moves { position.allows(move) }
  proved require depth > 0 and every move in position.moves() { moves.has(move) }
  proved require @memory.stops_by(position.turn + depth)
  claim if succeeds { @memory.stops_by(position.turn + depth) }
  claim if succeeds { position.allows(result.0) }
  claim if succeeds { result.1 == worth_of_move(position, result.0, depth) }
  claim if succeeds { result.1 == worth(position, depth) }

  proof is_worth_its_best_move(position, depth)
  var best = favorite
  var best_value = -@value(position.after(favorite), depth - 1, -win_value, win_value)
  for tried, move in moves {
    // A reply that's cut off gives only a bound, but such a move never becomes the best.
    invariant position.allows(best) and best_value == worth_of_move(position, best, depth)
    invariant worth_of_move(position, favorite, depth) <= best_value
    invariant every it in moves[..tried] { worth_of_move(position, it, depth) <= best_value }

    if move == favorite { continue }
    value = -@value(position.after(move), depth - 1, -win_value, -best_value)
    if value > best_value { (best, best_value) = (move, value) }
  }

  (best, best_value)
}

// The position's value to the troupe that's to move. Outside low to high, it's only a bound.
fn Search.value(edit self, position: Position, depth: Int, low: Int, high: Int) -> Int
    fails OutOfBudget {
  proved require depth >= 0 and -win_value <= low < high <= win_value
  proved require @memory.stops_by(position.turn + depth)
  claim if succeeds { @memory.stops_by(position.turn + depth) }
  claim if succeeds and result > low { worth(position, depth) >= result }
  claim if succeeds and result < high { worth(position, depth) <= result }

  @positions_seen += 1
  if @positions_seen > @budget { fail OutOfBudget {} }
  if position.has_run_out() { return final_value(position) }
  if depth <= 0 { return estimate(position) }

  known = @memory.recall(position)
  if known is some(note) and note.settles(depth, low, high) { return note.value }

  moves = @in_promising_order(position, known?.best)
  var best = moves.first() else return final_value(position)
  var value = -win_value
  proof is_worth_its_best_move(position, depth)
  for tried, move in moves {
    invariant @memory.stops_by(position.turn + depth)
    invariant value < high and (value <= low or value <= worth(position, depth))
    invariant every it in moves[..tried] { worth_of_move(position, it, depth) <= value }

    reply = -@value(position.after(move), depth - 1, -high, -max(low, value))
    if reply > value { (best, value) = (move, reply) }
    if value >= high {
      @refutations[slot_of(move)] += depth * depth
      break
    }
  }

  bound: Bound = if value >= high { :at_least } else if value <= low { :at_most } else { :exact }
  @memory.remember(position, Note { depth, value, bound, best })
  value
}

fn Search.in_promising_order(self, position: Position, favorite: Move?) -> List<Move> {
  claim every move in result { position.allows(move) }
  claim every move in position.moves() { result.has(move) }

  position.moves().sorted_by(move => (favorite != move, -@refutations[slot_of(move)]))
}

fn slot_of(move: Move) -> Int {
  (Int(move.role) * stage_size + move.to.row) * stage_size + move.to.column
}
