import ./performance { Performance }
import ./staging { move_of, stage }

// Tries every line, and remembers nothing.
fn plain_value(position: Position, depth: Int) -> Int {
  if depth == 0 and not position.has_run_out() { return estimate(position) }
  values = position.moves().map(move => -plain_value(position.after(move), depth - 1))
  values.max() else final_value(position)
}

fn best(position: Position, depth: Int, seed: Int = 0) -> Choice {
  choose(position, depth, seed) else panic("there is no move")
}

fn wander(start: Str, turns: Int, seed: Int) -> Position {
  var rng = random.new(seed)
  var position = stage(start)
  for _ in 0..turns {
    move = rng.choice(position.moves()) else break
    position = position.after(move)
  }

  position
}

test "pruning and memory don't change a position's value" {
  set_time_limit(120s)
  position = wander("aurora c2, giselle d2, odile d4, myrtha b4", 4, each(0..6))
  depth = each(3, 4)
  expect best(position, depth).value == plain_value(position, depth)
}

// A memory that kept each dancer's mark and her shadow's, but none between them, made this 1008.
test "a deep search keeps apart the lines that reach one stage with different queues" {
  set_time_limit(120s)
  choice = best(wander("clara b2, giselle d2, myrtha e5, nikiya c4", 4, 8), 6)
  expect (choice.depth, choice.value) == (6, 1002)
}

test "the same stage is played differently when a queue differs" {
  // In both, Clara is on b4 with her shadow on a1. Only by way of b2 will the shadow catch Odile.
  by_b2 = stage("clara a1 b2 b4, aurora f1, odile b3, nikiya f6")
  by_a3 = stage("clara a1 a3 b4, aurora f1, odile b3, nikiya f6")
  expect by_b2.caught_by(by_b2.after(best(by_b2, 1).move)) == [:odile]
  expect best(by_a3, 1).move == move_of("clara c3")
  expect by_b2.caught_by(by_b2.after(move_of("clara c3"))).is_empty()

  var memory = Memory()
  memory.remember(by_b2, Note { depth: 1, value: 1, bound: :exact, best: move_of("aurora f2") })
  expect memory.recall(by_b2) is not none and memory.recall(by_a3) is none
}

test "a soloist rescues a dancer who is about to be caught" {
  position = stage("aurora b2, clara f1, myrtha a1 a1 c1")
  next = position.after(best(position, Level.soloist.depth, seed: each(0..5)).move)
  expect next.moves().all(reply => next.caught_by(next.after(reply)).is_empty())
}

test "a search that runs out of budget gives the answer of its last whole depth" {
  expect choose(Position.opening(), 9, 7, budget: 100) == best(Position.opening(), 1, seed: 7)
}

test "looking three turns ahead beats looking one, from either side" {
  stronger = each(0, 1)
  var performance = Performance(Position.opening())
  while performance.now().outcome() is none {
    depth = if performance.moves.size % 2 == stronger { 3 } else { 1 }
    expect performance.play(best(performance.now(), depth).move)
  }

  expect performance.now().outcome() == :won(if stronger == 0 { :sun } else { :moon })
}
