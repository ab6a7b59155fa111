import ./spot { mark }

test "a shadow that's three cues late repeats a step, a pause and a step" {
  var giselle = Dancer(:giselle, mark("d1"))
  var shadows = List<Text>()
  for name in ["d3", "d3", "b3", "b3", "b3", "b3"] {
    giselle.take_cue(mark(name))
    shadows.push(giselle.shadow().name())
  }

  expect shadows == ["d1", "d1", "d1", "d3", "d3", "b3"]
}

test "pauses wait in the queue like steps" {
  var giselle = Dancer(:giselle, mark("d1"))
  for name in ["d3", "d3", "c4"] { giselle.take_cue(mark(name)) }

  expect giselle.pending() == [Step { right: 0, up: 2 }, pause, Step { right: -1, up: 1 }]
}

test "a dancer takes her ribbon with her when she leaves" {
  var clara = Dancer(:clara, mark("b1"))
  clara.take_cue(mark("b3"))
  expect clara.ribbon_covers(mark("b2"))
  clara.leave()
  expect not clara.ribbon_covers(mark("b2"))
}
