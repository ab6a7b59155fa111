import random
import test_tabs { wait }
import ./helpers { click_squares, headline_of, open_duet, open_page, resume }
import ./performance { performed }

data Silence {}

Silence is Speakers {
  fn wake(self) -> Speakers.wake { :awake }
  fn sound(self, _tone: Tone) {}
}

with test_tabs, Speakers = Silence {}

fn heard() -> List<Tone> { Speakers.sound.calls.map(call => call.args.tone) }

test "a move is heard unless the sound is off" {
  tab = open_duet()
  click_squares(tab, "c1 c3")
  wait(1s)
  tab.click("Mute")
  click_squares(tab, "d6 d4")
  wait(1s)
  expect heard() == [Tone { voice: :dancer, pitch: 14, beat: 0.0 }]
}

test "Mute stops the waltz at once, even in the three bars of a catch" {
  set_time_limit(120s)
  tab = open_page("/?ballet=c1c3d6d4c3e5")
  tab.type("Turn", "2")
  tab.click("Play")
  wait(500ms)
  tab.click("Mute")
  so_far = heard()
  wait(4s)
  expect not so_far.is_empty() and heard() == so_far
}

test "no note begins once the dance has been stopped, however that's done" {
  set_time_limit(120s)
  tab = resume("c1c3d6d4")
  click_squares(tab, "c3 e5")
  (is_ballet, control) = each(
    (false, "Mute"),
    (false, "Undo"),
    (true, "Pause"),
    (true, "Turn"),
    (true, "Back to the game"),
  )
  if is_ballet {
    wait(3s)
    tab.click("Watch the ballet")
    tab.type("Turn", "2")
    tab.click("Play")
  }

  wait(500ms)
  if control == "Turn" { tab.type("Turn", "1") } else { tab.click(control) }
  so_far = heard()
  wait(3s)
  expect not so_far.is_empty() and heard() == so_far
}

test "every note of a ballet is heard once, however it's paused or hurried" {
  set_time_limit(120s)
  show = performed("c1c3d6d4c3e5e6f6")
  tab = open_page("/?ballet={show.notation()}")
  tab.click("Begin the ballet")
  var rng = random.new(each(0..2))
  while headline_of(tab) != "Intermission" {
    tab.click("Pause")
    wait(300ms)
    tab.click("Play")
    tab.type("Tempo", ballet.Tempo.all[rng.below(3)].title)
    wait(Duration.from_ms(600 + rng.below(900)))
  }

  var written = List<Tone>()
  for turn in 0..show.moves.size {
    written.append(waltz.melody(show, turn) + waltz.accompaniment(show, turn))
  }

  expect heard().size == written.size
  expect written.all(tone => heard().count(it => it == tone) == written.count(it => it == tone))
}
