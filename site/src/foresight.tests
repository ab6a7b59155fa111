import ./staging { move_of, stage }

test "a warning sees a catch that's still in a rival's queue" {
  // Myrtha's shadow is about to step to b5, with Aurora between the two.
  expect endangered(prospects_in(stage("aurora b4, kitri f1, myrtha a6 b5 b3"))) == [:aurora]
  expect endangered(prospects_in(stage("aurora b4, kitri f1, myrtha a1 b2 b3"))) == [:aurora]
  expect endangered(prospects_in(stage("aurora b4, kitri f1, myrtha a1 a2 b3"))).is_empty()
}

test "a catch can carry a risk of its own" {
  prospects = prospects_in(stage("aurora c2, myrtha c3, odile b4"))
  expect prospects.has(Prospect {
    move: move_of("aurora c4"),
    catches: [:myrtha],
    risks: [:aurora],
  })

  expect prospects.has(Prospect { move: move_of("aurora c1"), catches: [], risks: [] })
}

test "a dancer's own ribbon guards the square behind her" {
  prospects = prospects_in(stage("aurora c2, myrtha c3, odile c5"))
  expect prospects.has(Prospect { move: move_of("aurora c4"), catches: [:myrtha], risks: [] })
}
