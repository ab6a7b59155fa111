import test_tabs { BrowserTab }
import ./helpers { click_squares, cues_left_of, headline_of, open_duet, resume, square }
import ./notations { match_a }

with test_tabs

fn hold(tab: BrowserTab, key: Str, repeats: Int) {
  tab.key_down(key)
  for _ in 0..repeats { tab.key_repeat(key) }

  tab.key_up(key)
}

test "holding U undoes one turn, and pressing it again undoes another" {
  set_time_limit(120s)
  tab = resume(match_a)
  hold(tab, "u", 30)
  expect cues_left_of(tab) == ["19", "20"] and headline_of(tab) == "Moon's cue. Choose a dancer."
  tab.press("u")
  expect cues_left_of(tab) == ["20", "20"] and headline_of(tab) == "Sun's cue. Choose a dancer."
}

test "every shortcut acts once however long it's held, and so does Enter on a button" {
  set_time_limit(5m)
  tab = resume(match_a)
  tab.resize(320, 640)
  for key in all.map(command => Text(command.keys)) + ["enter"] {
    tab.focus("Undo")
    tab.key_down(key)
    pressed = tab.screen()
    for _ in 0..3 { tab.key_repeat(key) }

    tab.key_up(key)
    expect (key, tab.screen()) == (key, pressed)
    tab.press("escape")
  }
}

test "a held arrow key repeats, unlike a shortcut" {
  set_time_limit(120s)
  tab = resume(match_a)
  tab.focus(square("a1"))
  hold(tab, "right", 3)
  expect tab.is_focused(square("e1"))
}

test "the shortcuts work, but don't change the game behind a ballet or a dialog" {
  tab = open_duet()
  click_squares(tab, "c1 c3 d6")
  tab.press("escape")
  expect headline_of(tab) == "Moon's cue. Choose a dancer."
  tab.click("Watch the ballet")
  for key in ["u", "escape", "?", "u"] { tab.press(key) }

  expect tab.is_visible("3 catches win.")
  tab.click("Close")
  expect headline_of(tab) == "Moon's cue. Choose a dancer."
  tab.press("u")
  expect headline_of(tab) == "Sun's cue. Choose a dancer."
}
