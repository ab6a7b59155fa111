// A moment of a match, with every pending step, and the rules for moving on from it.
import ./cast { Role, Troupe }
import ./dancer { Dancer }
import ./rulebook
import ./score { Outcome, Score }
import ./spot { Spot, mark }

// Each troupe has half of these.
pub const max_turns = 48

pub data Move { role: Role, to: Spot }

// A dancer who has been caught stays in the list, off stage.
pub type Position {
  pub readonly dancers: List<Dancer>,
  pub readonly turn: Size,
  pub readonly score: Score,
}
  claim is_well_staged(@dancers)

// No role is cast twice, no mark is shared, and nobody is left standing on a rival's ribbon.
fn is_well_staged(dancers: [Dancer]) -> Bool {
  every i, one in dancers {
    every j, other in dancers { i == j or can_share_stage(one, other) }
  }
}

fn can_share_stage(one: Dancer, other: Dancer) -> Bool {
  one.role != other.role and not (one.is_on_stage and other.bars(one.role.troupe, one.spot()))
}

// The claim above shares `bars` with the landing rule, so this says it again without that.
pub proof fn nobody_is_in_the_way(position: Position) {
  claim every i, one in position.dancers {
    every j, other in position.dancers {
      if i != j and one.is_on_stage and other.is_on_stage { one.spot() != other.spot() }
    }
  }

  claim every dancer in position.dancers {
    if dancer.is_on_stage {
      not rulebook.is_on_rivals_ribbon(position.dancers, dancer.role.troupe, dancer.spot())
    }
  }
}

pub fn Position.opening() -> Position {
  dancers = Role.all.map(role => Dancer(role, mark(role.entrance)))
  Position.staged(dancers) else panic("every dancer has an entrance of her own")
}

// A position with Sun to move, or none if the rules wouldn't let the dancers stand like that.
pub fn Position.staged(take dancers: List<Dancer>) -> Position? {
  if not is_well_staged(dancers) { return none }
  Position { dancers, turn: 0, score: Score {} }
}

pub fn Position.to_move(self) -> Troupe {
  if @turn % 2 == 0 { :sun } else { :moon }
}

pub fn Position.dancer(self, role: Role) -> read Dancer? {
  @dancers.first_where(dancer => dancer.role == role)
}

pub fn Position.dancer_on(self, spot: Spot) -> read Dancer? {
  @dancers.first_where(dancer => dancer.stands_on(spot))
}

// Whether a dancer of this troupe may land there.
pub fn Position.is_open(self, troupe: Troupe, spot: Spot) -> Bool {
  not @dancers.any(dancer => dancer.bars(troupe, spot))
}

pub fn Position.turns_left(self) -> Int { max_turns - @turn }

// Whether the cues or the catches have ended the match. It also ends if a troupe can't move.
pub fn Position.has_run_out(self) -> Bool { @turn >= max_turns or @score.is_decisive() }

fn Position.is_cued(self, dancer: Dancer) -> Bool {
  dancer.is_on_stage and dancer.role.troupe == @to_move() and not @has_run_out()
}

pub fn Position.allows(self, move: Move) -> Bool {
  claim result == rulebook.is_legal(self, move)

  @dancers.any(dancer => @allows_for(dancer, move))
}

fn Position.allows_for(self, dancer: Dancer, move: Move) -> Bool {
  dancer.role == move.role
    and @is_cued(dancer)
    and dancer.spot().step_to(move.to).is_danceable()
    and @is_open(@to_move(), move.to)
}

pub fn Position.moves(self) -> List<Move> {
  claim every move: Move { result.has(move) == @allows(move) }

  var moves = List<Move>()
  for i, dancer in @dancers {
    invariant every move: Move {
      moves.has(move) == @dancers[..i].any(it => @allows_for(it, move))
    }

    moves.append(@moves_of(dancer))
  }

  moves
}

fn Position.moves_of(self, dancer: Dancer) -> List<Move> {
  claim every move: Move { result.has(move) == @allows_for(dancer, move) }

  if not @is_cued(dancer) { return [] }
  landings = dancer.spot().landings().filter(to => @is_open(@to_move(), to))
  landings.map(to => Move { role: dancer.role, to })
}

// This is none for as long as there's a move to make.
pub fn Position.outcome(self) -> Outcome? {
  claim (result is none) == any move: Move { rulebook.is_legal(self, move) }
  claim if result is some(outcome) { outcome == @score.outcome() }

  prove if @moves().first() is some(move) { @allows(move) }
  if @moves().is_empty() { @score.outcome() } else { none }
}

// One dancer steps and her partners pause, all their shadows advance, and then their ribbons catch.
pub fn Position.after(self, move: Move) -> Position {
  proved require @allows(move)
  claim result.follows(self, move)

  // A dancer leaves exactly when she's between a rival and that rival's own shadow.
  claim every i, dancer in result.dancers {
    dancer.is_on_stage == (@dancers[i].is_on_stage and not is_trapped(dancer, result.dancers))
  }

  // Your own move never costs you a dancer.
  claim every i, before in @dancers {
    if before.role.troupe == @to_move() { result.dancers[i].is_on_stage == before.is_on_stage }
  }

  troupe = move.role.troupe
  moved = @dancers.map(dancer => after_cue(dancer, move))
  dancers = moved.map(dancer => after_ribbons(dancer, moved))
  catches = moved.count(dancer => dancer.is_on_stage) - dancers.count(dancer => dancer.is_on_stage)
  roses = dancers.count(dancer => dancer.role.troupe == troupe and dancer.is_in_spotlight())
  Position { dancers, turn: @turn + 1, score: @score.plus(troupe, catches, roses) }
}

// One turn has passed, and the moving troupe's trails, and no others, have each gone on by one
// mark.
pub spec fn Position.follows(self, earlier: Position, move: Move) -> Bool {
  @turn == earlier.turn + 1
    and @dancers.size == earlier.dancers.size
    and every i, before in earlier.dancers {
      @dancers[i].role == before.role and @dancers[i].trail == trail_after(before, move)
    }
}

spec fn trail_after(dancer: Dancer, move: Move) -> [Spot] {
  if dancer.role.troupe != move.role.troupe { return dancer.trail }
  dancer.trail[1..] + [if dancer.role == move.role { move.to } else { dancer.spot() }]
}

spec fn is_trapped(dancer: Dancer, dancers: [Dancer]) -> Bool {
  any rival in dancers {
    rival.is_on_stage
      and rival.role.troupe != dancer.role.troupe
      and dancer.spot().is_between(rival.spot(), rival.shadow())
  }
}

fn after_cue(take dancer: Dancer, move: Move) -> Dancer {
  if dancer.role.troupe == move.role.troupe {
    dancer.take_cue(if dancer.role == move.role { move.to } else { dancer.spot() })
  }

  dancer
}

fn after_ribbons(take dancer: Dancer, others: [Dancer]) -> Dancer {
  if others.any(other => other.catches(dancer.role.troupe, dancer.spot())) { dancer.leave() }
  dancer
}

// The dancers who are on stage here, but not in a later position.
pub fn Position.caught_by(self, later: Position) -> List<Role> {
  var caught = List<Role>()
  for i, dancer in @dancers {
    if dancer.is_on_stage and not later.dancers[i].is_on_stage { caught.push(dancer.role) }
  }

  caught
}

// Whether that dancer, who may come from the next position, would catch anyone here.
pub fn Position.has_rival_on_ribbon(self, catcher: Dancer) -> Bool {
  @dancers.any(other => other.is_on_stage and catcher.catches(other.role.troupe, other.spot()))
}
