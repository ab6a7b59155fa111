import ./staging { move_of }

// Whether Sun can pass by that cue, whatever Moon does.
fn can_pass_by(cue: Int, lesson: Lesson, position: Position) -> Bool {
  match lesson.verdict(position) {
    :passed => position.turn < 2 * cue
    :missed => false
    :under_way if position.turn >= 2 * cue - 1 => false
    :under_way if position.to_move() == :sun =>
      position.moves().any(move => can_pass_by(cue, lesson, position.after(move)))
    :under_way => position.moves().all(move => can_pass_by(cue, lesson, position.after(move)))
  }
}

fn can_pass(lesson: Lesson, position: Position) -> Bool {
  can_pass_by(lesson.cues, lesson, position)
}

test "each rehearsal has just one first move that works" {
  lesson = Lesson.all[each(0..Lesson.all.size)]
  start = lesson.start()
  solutions = start.moves().filter(move => can_pass(lesson, start.after(move)))
  if lesson == :late {
    // This is the exception, which promises that any of Aurora's five moves will do.
    expect solutions.count(move => move.role == :aurora) == 5
  } else {
    expect solutions.size == 1
  }
}

test "Moon's answer refutes every first move that doesn't work" {
  set_time_limit(120s)
  lesson = Lesson.all[each(0..Lesson.all.size)]
  start = lesson.start()
  for seed, move in start.moves() {
    position = start.after(move)
    if lesson.verdict(position) != :under_way or can_pass(lesson, position) { continue }
    answer = lesson.choose(position, seed) else panic("Moon has no move")
    expect not can_pass(lesson, position.after(answer.move))
  }

  expect can_pass(lesson, start)
}

test "following the hints passes each rehearsal against Moon's own answers" {
  lesson = Lesson.all[each(0..Lesson.all.size)]
  seed = each(0..3)
  var position = lesson.start()
  while lesson.verdict(position) == :under_way {
    choice = lesson.choose(position, seed) else break
    position = position.after(choice.move)
  }

  expect lesson.verdict(position) == :passed
}

fn hints_pass(lesson: Lesson, position: Position, seed: Int) -> Bool {
  if lesson.verdict(position) != :under_way { return lesson.verdict(position) == :passed }
  if position.to_move() == :moon {
    return position.moves().all(move => hints_pass(lesson, position.after(move), seed))
  }

  choice = lesson.choose(position, seed) else return false
  hints_pass(lesson, position.after(choice.move), seed)
}

test "following the hints passes each rehearsal against every defense" {
  set_time_limit(120s)
  lesson = Lesson.all[each(0..Lesson.all.size)]
  expect hints_pass(lesson, lesson.start(), each(0..5))
}

test "every step that's pending in a rehearsal could have been danced" (lesson: Lesson) {
  steps = lesson.start().dancers.flat_map(dancer => dancer.pending())
  expect steps.all(step => step.length() == 0 or step.is_danceable())
}

fn after_choice(lesson: Lesson, position: Position, seed: Int) -> Position {
  choice = lesson.choose(position, seed) else panic("there is no move")
  position.after(choice.move)
}

// Every position that comes up before the verdict, whatever Sun plays against Moon's answers.
fn positions_from(lesson: Lesson, position: Position, seed: Int) -> List<Position> {
  if lesson.verdict(position) != :under_way { return [] }
  var found: List<Position> = [position]
  if position.to_move() == :moon {
    found.append(positions_from(lesson, after_choice(lesson, position, seed), seed))
  } else {
    for move in position.moves() {
      found.append(positions_from(lesson, position.after(move), seed))
    }
  }

  found
}

// A pass that Sun can force by some cue has to be there after her hint, and one that she can't has
// to stay out of reach after Moon's answer.
test "whatever Sun plays, Moon holds out as long as she can, and a hint passes as soon as it can" {
  set_time_limit(5m)
  lesson = Lesson.all[each(0..Lesson.all.size)]
  seed = each(0..2)
  for position in positions_from(lesson, lesson.start(), seed) {
    next = after_choice(lesson, position, seed)
    for cue in 1..=lesson.cues {
      expect can_pass_by(cue, lesson, next) == can_pass_by(cue, lesson, position)
    }
  }
}

fn one_turn_on(lesson: Lesson, positions: [Position]) -> List<Position> {
  positions
    .flat_map(it => it.moves().map(move => it.after(move)))
    .filter(it => lesson.verdict(it) == :under_way)
}

// The second cue is tried after every answer, and not just the ones that Moon picks.
test "a move is ringed red just when Moon could answer it with a catch, so never if it forces a pass" {
  set_time_limit(5m)
  lesson = Lesson.all[each(0..Lesson.all.size)]
  second_cues = one_turn_on(lesson, one_turn_on(lesson, [lesson.start()]))
  for position in positions_from(lesson, lesson.start(), 0) + second_cues {
    if position.to_move() == :moon { continue }
    for prospect in lesson.prospects_in(position) {
      next = position.after(prospect.move)
      is_red = not prospect.risks.is_empty()
      expect not (is_red and can_pass(lesson, next))
      expect is_red
        == (lesson.verdict(next) == :under_way
          and next.moves().any(move => next.after(move).score.moon.catches > 0))
    }
  }
}

test "after either answer to Clara in Coda, nothing catches, but e4 isn't red and forces the pass" {
  lesson = Lesson.coda
  answer = move_of(each("myrtha d5", "nikiya d5"))
  position = lesson.start().after(move_of("clara c6")).after(answer)
  prospects = lesson.prospects_in(position)
  expect prospects.all(it => it.catches.is_empty())
  expect prospects.has(Prospect { move: move_of("clara e4"), catches: [], risks: [] })
  expect can_pass(lesson, position.after(move_of("clara e4")))
  expect hints_pass(lesson, position, each(0..5))
}
