import ./performance { performed }

test "Giselle's shadow echoes her note three cues later" {
  performance = performed("d1d3e6f6b1a1f6e6e1f1e6f6c1c2")

  // d3 is seven notes up the scale, which is the second E above middle C.
  expect melody(performance, 0) == [Tone { voice: :dancer, pitch: 16, beat: 0.0 }]
  expect melody(performance, 4).size == 1
  expect melody(performance, 6).has(Tone { voice: :shadow, pitch: 16, beat: 2.0 })
}
