// The rehearsals, which are small positions where Sun has a few cues to make a catch.
import json { Json }
import ./foresight { Prospect }
import ./position { Position }
import ./search { Choice }
import ./staging { stage }

pub table Lesson | title: Str           | cues: Int | catches: Int {
  leap           | "The leap"           | 1         | 1
  long_way       | "The long way round" | 1         | 1
  late           | "Better late"        | 1         | 1
  pair           | "Two at once"        | 1         | 2
  fork           | "A divided house"    | 2         | 1
  patience       | "A small step"       | 2         | 1
  decoy          | "Pas de deux"        | 2         | 1
  coda           | "Coda"               | 3         | 1
}

pub Lesson is Json

table staging_of(lesson: Lesson) -> Str {
  :leap     => "aurora c2, odile d3"
  :long_way => "giselle b2 b2 b2 b4, myrtha c3"
  :late     => "clara a2 b3 d3, aurora f1, odile c3"
  :pair     => "giselle a1 a3 a3 c5, odile b3, myrtha d3, sylvia d5"
  :fork     => "aurora e5 c3, giselle d6 d6 e6 e6, odile a6 b6, sylvia d3 e4 e4"
  :patience => "aurora f5, giselle f1 f1 f1 d3, odile f3, sylvia e3 e3 e4"
  :decoy    => "aurora d5 c5, giselle b6 b4 a4 a4, odile d3, sylvia c2 c2 b3"
  :coda     => "clara d3 d3 b5, giselle f3 f3 f5 f5, myrtha d5 c5 c5, nikiya b3 c3 c3 e5"
}

pub table advice_for(lesson: Lesson) -> Str {
  :leap     => "Aurora's shadow stays on the square that she leaves. Leap over Odile."
  :long_way => "Giselle's shadow is still back on b2. Put Myrtha between the two of them."
  :late     => "Clara's shadow is about to step to b3. Move Aurora anywhere, and watch."
  :pair     => "See where Giselle's shadow goes next, and stretch a long ribbon from there."
  :fork     => "Moon answers now. Make two threats, so that she can only meet one."
  :patience => "Giselle's shadow has two more pauses to repeat. Use the time."
  :decoy    => "Make a threat with one dancer, while the other's shadow gets into place."
  :coda     => "Just one first step works. Read every queue."
}

pub type Verdict = under_way | passed | missed

pub fn Lesson.start(self) -> Position { stage(staging_of(self)) }
pub fn Lesson.next(self) -> Lesson? { Lesson.all.get(Int(self) + 1) }

// It ends on Sun's last cue, with no answer from Moon.
pub fn Lesson.turns_left(self, position: Position) -> Int { 2 * @cues - 1 - position.turn }

pub fn Lesson.goal(self) -> Text {
  "Catch {@catches.with_noun("rival", "rivals")} in {@cues.with_noun("cue", "cues")}"
}

pub fn Lesson.verdict(self, position: Position) -> Verdict {
  if position.score.moon.catches > 0 { return :missed }
  if position.score.sun.catches >= @catches { return :passed }
  if @turns_left(position) <= 0 or position.outcome() is not none { :missed } else { :under_way }
}

// Moon's answer, or Sun's hint. Sun passes as soon as she can, and Moon prevents that or puts it
// off. The search only breaks ties, since it plays to win a match and knows nothing of the goal.
pub fn Lesson.choose(self, position: Position, seed: Int) -> Choice? {
  proposed = try search.choose(position, @turns_left(position), seed)
  move = try position.moves().min_by(move => {
    cue = @cue_of_pass(position.after(move))
    (if position.to_move() == :sun { cue } else { -cue }, move != proposed.move)
  })

  Choice { ..proposed, move }
}

// The first cue by which Sun can force a pass. If she can't, it's one more than she has.
fn Lesson.cue_of_pass(self, position: Position) -> Int {
  for cue in 1..=@cues {
    if @is_passed_within(position, 2 * cue - 1 - position.turn) { return cue }
  }

  @cues + 1
}

fn Lesson.is_passed_within(self, position: Position, turns: Int) -> Bool {
  verdict = @verdict(position)
  if verdict != :under_way or turns <= 0 { return verdict == :passed and turns >= 0 }
  if position.to_move() == :sun {
    position.moves().any(move => @is_passed_within(position.after(move), turns - 1))
  } else {
    position.moves().all(move => @is_passed_within(position.after(move), turns - 1))
  }
}

// A move that ends the rehearsal risks nothing, since Moon won't answer it.
pub fn Lesson.prospects_in(self, position: Position) -> List<Prospect> {
  foresight.prospects_in(position).map(it => {
    if @verdict(position.after(it.move)) == :under_way { it } else { Prospect { ..it, risks: [] } }
  })
}
