import test_tabs { wait }
import ./helpers { click_squares, open_duet, open_page }

// It keeps the moment at which each note begins.
shared type Listener { starts: List<Moment> = [] }

Listener is Speakers {
  fn sound(edit self, _tone: Tone, in_seconds: F64) {
    @starts.push(Clock.now() + Duration.from_ms((in_seconds * 1000.0).to_int_clamped(0, 60_000)))
  }
}

fn Listener.count_after(self, moment: Moment) -> Int { @starts.count(start => start > moment) }

with test_tabs, Speakers = Listener {}

fn heard() -> List<Tone> { Speakers.sound.calls.map(call => call.args.tone) }

test "a move is heard unless the sound is off" {
  tab = open_duet()
  click_squares(tab, "c1 c3")
  wait(1s)
  tab.click("Mute")
  click_squares(tab, "d6 d4")
  wait(1s)
  expect heard() == [Tone { voice: :dancer, pitch: 14, beat: 0.0 }]
}

test "Mute stops the waltz at once, even in the three bars of a catch" {
  set_time_limit(120s)
  tab = open_page("/?ballet=c1c3d6d4c3e5")
  tab.type("Turn", "2")
  tab.click("Play")
  wait(500ms)
  tab.click("Mute")
  muted = Clock.now()
  wait(4s)
  expect not heard().is_empty() and Speakers.count_after(muted) == 0
}
