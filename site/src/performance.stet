// A whole match: its casting, every position so far, and the moves that led from each to the next.
import json { Json }
import ./cast { Delay, Role, Troupe }
import ./casting { Casting, Entrance }
import ./dancer { Dancer }
import ./position { Move, Position }
import ./rulebook
import ./spot { Spot }

pub table Opening | title: Str      | summary: Str {
  classic         | "Classic"       | "is the same in every match."
  cast            | "Cast your own" | "lets you choose each dancer's delay and square."
}

pub Opening is Json

// Play, Undo and the replay all read this, so none of them can show what the rules didn't produce.
// A classic match and a rehearsal have no casting.
pub type Performance {
  pub readonly casting: Casting?,
  pub readonly positions: List<Position>,
  pub readonly moves: List<Move>,
}
  claim @positions.size == @moves.size + 1
  claim every turn, move in @moves {
    rulebook.is_legal(@positions[turn], move)
      and rulebook.is_next(@positions[turn], move, @positions[turn + 1])
  }
  // A cast match starts as it was cast, and nobody moves until all eight have entered.
  claim if @casting is some(casting) {
    rulebook.has_entered(casting.entrances, @positions[0])
      and (@moves.is_empty() or casting.entrances.size == 8)
  }

pub fn Performance.new(take start: Position) -> Performance {
  claim result.positions == [old start]

  Performance { casting: none, positions: [start], moves: [] }
}

pub fn Performance.cast(take casting: Casting) -> Performance {
  claim result.casting == old casting and result.moves.is_empty()

  start = casting.position()
  Performance { casting, positions: [start], moves: [] }
}

pub fn Performance.open(opening: Opening) -> Performance {
  match opening {
    :classic => Performance(Position.opening())
    :cast => Performance.cast(Casting())
  }
}

pub fn Performance.opening(self) -> Opening {
  if @casting is none { :classic } else { :cast }
}

// This is none unless the casting is still going on.
pub fn Performance.next_to_enter(self) -> Role? { @casting?.next() }

// Returns false, and changes nothing, if the entrance isn't allowed.
pub fn Performance.enter(edit self, entrance: Entrance) -> Bool {
  claim result == (old @casting is some(before) and before.allows(entrance))
  claim if not result { identical(self, old self) }
  claim if result and old @casting is some(before) {
    @casting is some(after)
      and after.entrances == before.entrances + [entrance]
      and after.kept_delays == before.kept_delays
  }

  var casting = copy @casting else return false
  if not casting.enter(entrance) { return false }
  self = Performance.cast(casting)
  true
}

pub fn Performance.now(self) -> read Position {
  claim result == @positions[@moves.size]

  @positions[@positions.size - 1]
}

// Returns false, and changes nothing, if the move isn't allowed.
pub fn Performance.play(edit self, move: Move) -> Bool {
  claim result == ((old self).next_to_enter() is none and (old self).now().allows(move))
  claim if result { @moves == old @moves + [move] } else { identical(self, old self) }
  claim (old @positions).is_prefix_of(@positions) and @casting == old @casting

  if @next_to_enter() is not none or not @now().allows(move) { return false }
  next = @now().after(move)
  @positions.push(next)
  @moves.push(move)
  true
}

// Keeps just the first `turns` moves.
pub fn Performance.rewind(edit self, turns: Size) {
  spec kept = min(turns, old @moves.size)
  claim @moves == (old @moves)[..kept] and @positions == (old @positions)[..kept + 1]
  claim @casting == old @casting

  if turns >= @moves.size { return }
  @moves.truncate(turns)
  @positions.truncate(turns + 1)
}

pub fn Performance.caught_in(self, turn: Size) -> List<Role> {
  @positions[turn].caught_by(@positions[turn + 1])
}

// The mark that the dancer left, in the move of this turn.
pub fn Performance.origin(self, turn: Size) -> Spot {
  dancer = @positions[turn].dancer(@moves[turn].role) else panic("only the cast can move")
  dancer.spot()
}

// Any entrances, and then the moves as pairs of marks, such as "c1c3d6d4".
pub fn Performance.notation(self) -> Text {
  var text = @casting?.notation() else ""
  for turn, move in @moves { text.add("{@origin(turn).name()}{move.to.name()}") }

  text
}

// Plays the notation out from the opening. It's none if any of it is unreadable or against the
// rules. `opening` is for a notation without entrances, which may be a casting that has just begun.
pub fn Performance.read(
  notation: Str,
  opening: Opening = :classic,
  kept_delays: [Delay] = [],
) -> Performance? {
  // An entrance begins with a digit, and a move with a letter.
  first_move = notation.bytes.chunks(3).list().find_where(it => not it[0].is_digit())
  cut = first_move.map(it => 3 * it) else notation.size
  (entrances, moves) = (notation.bytes[..cut], notation.bytes[cut..])
  if moves.size % 4 != 0 { return none }

  var performance = if entrances.is_empty() and opening == :classic {
    Performance.open(:classic)
  } else {
    Performance.cast(try Casting.read(entrances, kept_delays: kept_delays))
  }

  for pair in moves.chunks(4) {
    role = (try performance.now().dancer_on(try Spot.parse(pair[..2]))).role
    if not performance.play(Move { role, to: try Spot.parse(pair[2..]) }) { return none }
  }

  performance
}

spec fn Performance.dancer_at(self, turn: Int, index: Int) -> Dancer {
  @positions[turn].dancers[index]
}

// At every turn of every match, a shadow stands where its dancer stood exactly `delay` cues before.
// So it repeats all her steps and pauses, in order. Her troupe has a cue at every second turn.
pub proof fn shadow_is_exactly_late(performance: Performance, turn: Size, index: Size) {
  require turn < performance.positions.size and index < performance.positions[turn].dancers.size

  spec dancer = performance.dancer_at(turn, index)

  require turn + 2 * dancer.delay() < performance.positions.size

  claim performance.dancer_at(turn + 2 * dancer.delay(), index).shadow() == dancer.spot()

  trail_slides(performance, turn, index, dancer.delay())
}

// The delay in that claim is the one that she was cast with, at every turn of a cast match.
pub proof fn delay_is_as_cast(performance: Performance, casting: Casting, turn: Size) {
  require performance.casting == casting and turn < performance.positions.size

  claim performance.positions[turn].dancers.size == casting.entrances.size
  claim every i, dancer in performance.positions[turn].dancers {
    dancer.role == casting.entrances[i].role and dancer.delay() == casting.entrances[i].delay
  }

  if turn > 0 { delay_is_as_cast(performance, casting, turn - 1) }
}

// With each cue, the mark where she stood comes one place nearer to the shadow's end of her trail.
proof fn trail_slides(performance: Performance, turn: Size, index: Size, cues: Size) {
  require turn + 2 * cues < performance.positions.size
  require index < performance.positions[turn].dancers.size

  spec first = performance.dancer_at(turn, index)

  require cues <= first.delay()

  claim index < performance.positions[turn + 2 * cues].dancers.size
  claim performance.dancer_at(turn + 2 * cues, index).role == first.role
  claim performance.dancer_at(turn + 2 * cues, index).delay() == first.delay()
  claim performance.dancer_at(turn + 2 * cues, index).trail[first.delay() - cues] == first.spot()

  if cues > 0 { trail_slides(performance, turn, index, cues - 1) }
}

// Between any two turns of a match, nobody who has been caught comes back, and no troupe loses a
// catch or a rose.
pub proof fn nothing_is_taken_back(performance: Performance, turn: Size, later: Size) {
  require turn <= later < performance.positions.size

  spec before = performance.positions[turn]
  spec after = performance.positions[later]

  claim after.dancers.size == before.dancers.size
  claim every i, dancer in before.dancers {
    after.dancers[i].role == dancer.role
      and (dancer.is_on_stage or not after.dancers[i].is_on_stage)
  }

  claim every troupe: Troupe {
    after.score.of(troupe).catches >= before.score.of(troupe).catches
      and after.score.of(troupe).roses >= before.score.of(troupe).roses
  }

  if later > turn { nothing_is_taken_back(performance, turn, later - 1) }
}

// A match's start and its moves decide every position in it. So neither the score nor anything else
// can change for no reason, and moves that were taken back leave no trace.
pub proof fn moves_decide_everything(one: Performance, other: Performance, turn: Size) {
  require turn < one.positions.size and turn < other.positions.size
  require one.positions[0] == other.positions[0] and one.moves[..turn] == other.moves[..turn]

  claim one.positions[turn] == other.positions[turn]

  if turn > 0 {
    moves_decide_everything(one, other, turn - 1)
    rulebook.only_one_is_next(
      one.positions[turn - 1],
      one.moves[turn - 1],
      one.positions[turn],
      other.positions[turn],
    )
  }
}
