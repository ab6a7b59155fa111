// Whether Sun can pass, whatever Moon does.
fn can_pass(lesson: Lesson, position: Position) -> Bool {
  match lesson.verdict(position) {
    :passed => true
    :missed => false
    :under_way if position.to_move() == :sun =>
      position.moves().any(move => can_pass(lesson, position.after(move)))
    :under_way => position.moves().all(move => can_pass(lesson, position.after(move)))
  }
}

test "each rehearsal has just one first move that works" {
  lesson = Lesson.all[each(0..Lesson.all.size)]
  start = lesson.start()
  solutions = start.moves().filter(move => can_pass(lesson, start.after(move)))
  if lesson == :late {
    // This is the exception, which promises that any of Aurora's five moves will do.
    expect solutions.count(move => move.role == :aurora) == 5
  } else {
    expect solutions.size == 1
  }
}

// The search goes by its own estimate and not by the rehearsal's goal, so no claim covers this.
test "Moon's answer refutes every first move that doesn't work" {
  set_time_limit(120s)
  lesson = Lesson.all[each(0..Lesson.all.size)]
  start = lesson.start()
  for seed, move in start.moves() {
    position = start.after(move)
    if lesson.verdict(position) != :under_way or can_pass(lesson, position) { continue }
    answer = lesson.choose(position, seed) else panic("Moon has no move")
    expect not can_pass(lesson, position.after(answer.move))
  }

  expect can_pass(lesson, start)
}

test "following the hints passes each rehearsal" {
  lesson = Lesson.all[each(0..Lesson.all.size)]
  seed = each(0..3)
  var position = lesson.start()
  while lesson.verdict(position) == :under_way {
    choice = lesson.choose(position, seed) else break
    position = position.after(choice.move)
  }

  expect lesson.verdict(position) == :passed
}

fn hints_pass(lesson: Lesson, position: Position, seed: Int) -> Bool {
  if lesson.verdict(position) != :under_way { return lesson.verdict(position) == :passed }
  if position.to_move() == :moon {
    return position.moves().all(move => hints_pass(lesson, position.after(move), seed))
  }

  choice = lesson.choose(position, seed) else return false
  hints_pass(lesson, position.after(choice.move), seed)
}

test "the hints also hold up against every other defense" {
  set_time_limit(120s)
  lesson = Lesson.all[each(0..Lesson.all.size)]
  expect hints_pass(lesson, lesson.start(), each(0..5))
}

test "every step that's pending in a rehearsal could have been danced" (lesson: Lesson) {
  steps = lesson.start().dancers.flat_map(dancer => dancer.pending())
  expect steps.all(step => step.length() == 0 or step.is_danceable())
}
