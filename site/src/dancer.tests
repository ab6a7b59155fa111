import ./spot { mark }

test "a shadow that's three cues late repeats a step, a pause and a step" {
  var giselle = Dancer(:giselle, 3, mark("d1"))
  var shadows = List<Text>()
  for name in ["d3", "d3", "b3", "b3", "b3", "b3"] {
    giselle.take_cue(mark(name))
    shadows.push(giselle.shadow().name())
  }

  expect shadows == ["d1", "d1", "d1", "d3", "d3", "b3"]
}

test "pauses wait in the queue like steps" {
  var giselle = Dancer(:giselle, 3, mark("d1"))
  for name in ["d3", "d3", "c4"] { giselle.take_cue(mark(name)) }

  expect giselle.pending() == [Step { right: 0, up: 2 }, pause, Step { right: -1, up: 1 }]
}

test "a dancer takes her ribbon with her when she leaves" {
  var clara = Dancer(:clara, 2, mark("b1"))
  clara.take_cue(mark("b3"))
  expect clara.ribbon_covers(mark("b2"))
  clara.leave()
  expect not clara.ribbon_covers(mark("b2"))
}

test "any dancer can be given any delay, and her shadow waits just that long" {
  delay = each(1..=3)
  var aurora = Dancer(:aurora, delay, mark("a1"))
  expect aurora.pending() == List.filled(delay, pause)
  for _ in 0..delay {
    aurora.take_cue(mark("a3"))
    expect aurora.shadow() == mark("a1") and aurora.delay() == delay
  }

  aurora.take_cue(mark("a3"))
  expect aurora.shadow() == mark("a3")
}
