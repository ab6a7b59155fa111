import test_tabs { wait }
import ./helpers { click_squares, open_duet }

data Silence {}

Silence is Speakers {
  fn sound(self, _tone: Tone, _in_seconds: F64) {}
}

with test_tabs, Speakers = Silence {}

fn heard() -> List<Tone> { Speakers.sound.calls.map(call => call.args.tone) }

test "a move is heard unless the sound is off" {
  tab = open_duet()
  click_squares(tab, "c1 c3")
  wait(1s)
  tab.click("Mute")
  click_squares(tab, "d6 d4")
  wait(1s)
  expect heard() == [Tone { voice: :dancer, pitch: 14, beat: 0.0 }]
}
