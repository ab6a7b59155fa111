// A moment of a match, with every pending step, and the rules for moving on from it.
import ./cast { Role, Troupe, cast_size }
import ./dancer { Dancer }
import ./rulebook
import ./score { Outcome, Score }
import ./spot { Spot, all_spots, mark }

// Each troupe has half of these.
pub const max_turns = 48

pub data Move { role: Role, to: Spot }

// A dancer who has been caught stays in the list, off stage.
pub type Position {
  pub readonly dancers: List<Dancer>,
  pub readonly turn: Size,
  pub readonly score: Score,
}
  claim is_well_staged(@dancers)
  // These bounds keep the opponent's estimates below the value of a win.
  claim @dancers.size <= cast_size and @turn <= max_turns
  claim 0 <= @score.sun.roses <= cast_size * @turn and 0 <= @score.moon.roses <= cast_size * @turn
  // The scoreboard never credits a catch that wasn't made, or misses one that was.
  claim @score.sun.catches == rulebook.count_gone(@dancers, :moon)
  claim @score.moon.catches == rulebook.count_gone(@dancers, :sun)

// No role is cast twice, no mark is shared, and nobody is left standing on a rival's ribbon.
fn is_well_staged(dancers: [Dancer]) -> Bool {
  every i, one in dancers {
    every j, other in dancers { i == j or can_share_stage(one, other) }
  }
}

fn can_share_stage(one: Dancer, other: Dancer) -> Bool {
  one.role != other.role and not (one.is_on_stage and other.bars(one.role.troupe, one.spot()))
}

// The claim above shares `bars` with the landing rule, so this says it again without that.
pub proof fn nobody_is_in_the_way(position: Position) {
  claim every i, one in position.dancers {
    every j, other in position.dancers {
      if i != j and one.is_on_stage and other.is_on_stage { one.spot() != other.spot() }
    }
  }

  claim every dancer in position.dancers {
    if dancer.is_on_stage {
      not rulebook.is_on_rivals_ribbon(position.dancers, dancer.role.troupe, dancer.spot())
    }
  }
}

pub fn Position.opening() -> Position {
  dancers = Role.all.map(role => Dancer(role, role.classic_delay, mark(role.classic_mark)))
  Position.staged(dancers) else panic("every dancer has a mark of her own")
}

// A position with Sun to move, or none if the rules wouldn't let the dancers stand like that.
// Nobody starts in the wings, since the score starts with no catches.
pub fn Position.staged(take dancers: List<Dancer>) -> Position? {
  claim if result is some(start) {
    start.dancers == old dancers and start.turn == 0 and start.score == Score {}
  }

  if not is_well_staged(dancers) or dancers.any(dancer => not dancer.is_on_stage) { return none }
  proof pigeonhole_in_range(dancers, dancer => Int(dancer.role), 0, cast_size)
  Position { dancers, turn: 0, score: Score {} }
}

pub fn Position.to_move(self) -> Troupe {
  if @turn % 2 == 0 { :sun } else { :moon }
}

pub fn Position.dancer(self, role: Role) -> read Dancer? {
  @dancers.first_where(dancer => dancer.role == role)
}

pub fn Position.dancer_on(self, spot: Spot) -> read Dancer? {
  @dancers.first_where(dancer => dancer.stands_on(spot))
}

// Whether a dancer of this troupe may land there.
pub fn Position.is_open(self, troupe: Troupe, spot: Spot) -> Bool {
  not @dancers.any(dancer => dancer.bars(troupe, spot))
}

pub fn Position.turns_left(self) -> Int { max_turns - @turn }

// Whether the cues or the catches have ended the match. It also ends if a troupe can't move.
pub fn Position.has_run_out(self) -> Bool { @turn >= max_turns or @score.is_decisive() }

fn Position.is_cued(self, dancer: Dancer) -> Bool {
  dancer.is_on_stage and dancer.role.troupe == @to_move() and not @has_run_out()
}

pub fn Position.allows(self, move: Move) -> Bool {
  claim result == rulebook.is_legal(self, move)

  @dancers.any(dancer => @allows_for(dancer, move))
}

fn Position.allows_for(self, dancer: Dancer, move: Move) -> Bool {
  dancer.role == move.role
    and @is_cued(dancer)
    and dancer.spot().step_to(move.to).is_danceable()
    and @is_open(@to_move(), move.to)
}

pub fn Position.moves(self) -> List<Move> {
  claim every move: Move { result.has(move) == @allows(move) }
  claim never panics

  var moves = List<Move>()
  for i, dancer in @dancers {
    // This shows that the call returns, which the search's proof needs.
    invariant moves.size <= i * all_spots.size

    moves.append(@moves_of(dancer))
  }

  moves
}

fn Position.moves_of(self, dancer: Dancer) -> List<Move> {
  claim every move: Move { result.has(move) == @allows_for(dancer, move) }
  claim result.size <= all_spots.size

  if not @is_cued(dancer) { return [] }
  landings = dancer.spot().landings().filter(to => @is_open(@to_move(), to))
  landings.map(to => Move { role: dancer.role, to })
}

// This is none for as long as there's a move to make.
pub fn Position.outcome(self) -> Outcome? {
  claim (result is none) == any move: Move { rulebook.is_legal(self, move) }
  claim if result is some(outcome) { outcome == @score.outcome() }

  prove if @moves().first() is some(move) { @allows(move) }
  if @moves().is_empty() { @score.outcome() } else { none }
}

pub fn Position.after(self, move: Move) -> Position {
  proved require @allows(move)
  claim rulebook.is_next(self, move, result)
  claim never panics

  troupe = move.role.troupe
  dancers = @dancers_after(move)
  catches = count_on_stage(@dancers) - count_on_stage(dancers)
  proof only_rivals_are_missing(@dancers, dancers, troupe)
  Position {
    dancers,
    turn: @turn + 1,
    score: @score.plus(troupe, catches, roses_for(dancers, troupe)),
  }
}

// One dancer steps and her partners pause, all their shadows advance, and then their ribbons catch.
fn Position.dancers_after(self, move: Move) -> List<Dancer> {
  proved require @allows(move)
  claim is_well_staged(result)
  claim rulebook.have_stepped(@dancers, move, result)
  claim rulebook.are_caught(@dancers, result)
  claim rulebook.keeps_its_dancers(move.role.troupe, @dancers, result)

  moved = @dancers.map(dancer => after_cue(dancer, move))
  moved.map(dancer => after_ribbons(dancer, moved))
}

fn count_on_stage(dancers: [Dancer]) -> Int { dancers.count(dancer => dancer.is_on_stage) }

fn roses_for(dancers: [Dancer], troupe: Troupe) -> Int {
  claim result == rulebook.count_lit(dancers, troupe)

  dancers.count(dancer => dancer.role.troupe == troupe and dancer.is_in_spotlight())
}

// If a troupe keeps its own dancers, the stage is emptier by just the rivals who have left.
proof fn only_rivals_are_missing(before: [Dancer], after: [Dancer], troupe: Troupe) {
  require after.size == before.size
  require every i, dancer in before {
    after[i].role == dancer.role
      and (dancer.role.troupe != troupe or after[i].is_on_stage == dancer.is_on_stage)
  }

  claim rulebook.count_gone(after, troupe) == rulebook.count_gone(before, troupe)
  claim rulebook.count_gone(after, troupe.rival()) - rulebook.count_gone(before, troupe.rival())
    == count_on_stage(before) - count_on_stage(after)

  if before.size > 0 {
    only_rivals_are_missing(before[..before.size - 1], after[..after.size - 1], troupe)
  }
}

fn after_cue(take dancer: Dancer, move: Move) -> Dancer {
  if dancer.role.troupe == move.role.troupe {
    dancer.take_cue(if dancer.role == move.role { move.to } else { dancer.spot() })
  }

  dancer
}

fn after_ribbons(take dancer: Dancer, others: [Dancer]) -> Dancer {
  if others.any(other => other.catches(dancer.role.troupe, dancer.spot())) { dancer.leave() }
  dancer
}

// The dancers who are on stage here, but not in a later position.
pub fn Position.caught_by(self, later: Position) -> List<Role> {
  var caught = List<Role>()
  for i, dancer in @dancers {
    if dancer.is_on_stage and not later.dancers[i].is_on_stage { caught.push(dancer.role) }
  }

  caught
}

// Whether that dancer, who may come from the next position, would catch anyone here.
pub fn Position.has_rival_on_ribbon(self, catcher: Dancer) -> Bool {
  @dancers.any(other => other.is_on_stage and catcher.catches(other.role.troupe, other.spot()))
}
