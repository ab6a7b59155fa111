import ./score { Tally }
import ./staging { move_of, stage }

fn result_of(sun: Tally, moon: Tally) -> Text { describe_result(Score { sun, moon }) }

test "the result names the winner, and the count that decided it" {
  expect result_of(Tally { roses: 9 }, Tally { catches: 1 }) == "Moon wins by 1 catch to 0."
  expect result_of(Tally { roses: 9 }, Tally { roses: 4 }) == "Sun wins by 9 roses to 4."
  expect result_of(Tally {}, Tally {}) == "It's a draw, on catches and on roses."
}

test "a catch is credited to the dancer whose ribbon made it, and not the one who moved" {
  var performance = Performance(stage("clara a2 b3 d3, aurora f1, odile c3"))
  expect performance.play(move_of("aurora f2"))
  expect describe_turn(performance, 0) == "Aurora twirls to f2. Clara and her shadow catch Odile!"
}

expect names_of([:odile, :myrtha, :sylvia], joiner: "or") == "Odile, Myrtha or Sylvia"
