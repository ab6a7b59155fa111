import ./score { Tally }
import ./staging { move_of, stage }

fn play(start: Position, directions: [Str]) -> Position {
  var position = copy start
  for direction in directions {
    move = move_of(direction)
    if not position.allows(move) { panic("that move isn't allowed") }
    position = position.after(move)
  }

  position
}

fn caught(start: Str, directions: [Str]) -> List<Role> {
  stage(start).caught_by(play(stage(start), directions))
}

test "a leap over a rival catches her, and a leap over a partner doesn't" {
  expect caught("aurora c2, odile c3", ["aurora c4"]) == [:odile]
  expect caught("aurora c2, clara c3, odile f6", ["aurora c4"]).is_empty()
}

test "a leap catches nobody if her shadow is somewhere else" {
  expect caught("giselle a1 a1 a1 b1, odile b2", ["giselle b3"]).is_empty()
}

test "a partner's shadow doesn't make a line" {
  expect caught("giselle c2 c2 c2 a2, aurora d5, odile c3", ["aurora c4"]).is_empty()
}

test "a shadow's own step can make the catch, while its dancer pauses" {
  expect caught("clara a1 b2 b4, aurora f1, odile b3", ["aurora f2"]) == [:odile]
}

test "one ribbon can catch two" {
  start = stage("giselle a3 a3 a3 c5, odile b3, myrtha c3, sylvia d4")
  end = play(start, ["giselle e3"])
  expect start.caught_by(end) == [:odile, :myrtha]
  expect end.score.sun.catches == 2
}

test "a rival may cross a ribbon or stand on a shadow, but may not land on the ribbon" {
  position = stage("aurora b4, myrtha c5 c5 c3")
  expect not position.allows(move_of("aurora c4"))
  expect position.allows(move_of("aurora d4")) and position.allows(move_of("aurora c5"))
}

test "moves that are out of turn, too long, crooked or onto a dancer are refused" {
  direction = each("odile d5", "aurora c4", "aurora d3", "aurora d1", "aurora c1")
  expect not Position.opening().allows(move_of(direction))
}

test "each dancer in the spotlight earns a rose at her own troupe's cue" {
  end = play(Position.opening(), ["aurora c3", "myrtha c4", "giselle d3"])
  expect end.score == Score { sun: Tally { roses: 3 }, moon: Tally { roses: 1 } }
}

test "a shadow in the spotlight earns no rose, and nor does a dancer who was caught there" {
  end = play(stage("aurora c3, odile d4, myrtha a6"), ["aurora e5", "myrtha a5"])
  expect end.score == Score { sun: Tally { catches: 1 } }
}

test "nobody can start in the wings" {
  var odile = Dancer(:odile, 1, mark("d6"))
  expect Position.staged([odile]) is not none
  odile.leave()
  expect Position.staged([odile]) is none
}

test "the third catch ends the match" {
  end = play(stage("giselle a3 a3 a3 c5, odile b3, myrtha c3, sylvia d3, nikiya f6"), [
    "giselle e3",
  ])
  expect end.outcome() == :won(:sun)
  expect not end.allows(move_of("nikiya f5"))
}

test "the curtain falls after 24 cues each" {
  var position = Position.opening()
  for _ in 0..12 {
    expect position.outcome() is none
    position = play(position, ["clara a1", "myrtha f6", "clara b1", "myrtha e6"])
  }

  expect position.outcome() == :drawn
}

test "the moves on offer are exactly those that are allowed" (choices: [u8; 24]) {
  var position = Position.opening()
  for choice in choices {
    moves = position.moves()
    if not moves.is_empty() { position = position.after(moves[Int(choice) % moves.size]) }
  }

  offered = position.moves()
  for role in Role.all {
    for to in all_spots {
      expect offered.has(Move { role, to }) == position.allows(Move { role, to })
    }
  }
}

test "the curtain also falls when a troupe is hemmed in by dancers and ribbons" {
  expect stage("aurora a1, odile a1 c1, myrtha a1 a1 a3, sylvia a1 a1 c3").outcome() == :drawn
  expect stage("aurora a1, odile a1 c1, myrtha a1 a1 a3, sylvia c3").outcome() is none
}
