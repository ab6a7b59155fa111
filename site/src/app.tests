import test_tabs { css, wait }
import ./helpers { click_squares, detail_of, headline_of, open_duet, open_page, players_of, resume, square }
import ./notations { casting_c }

with test_tabs

test "the page fits a phone, and a finger can play" {
  tab = open_page()
  tab.resize(360, 740)
  expect not tab.overflows_horizontally(css("html"))
  expect tab.bounding_box(css("canvas")).width > 330.0
  expect not tab.overflows_horizontally(css(".sheet"))
  for name in ["c1", "c3"] { tab.tap(square(name)) }

  expect detail_of(tab) == "Aurora leaps to c3."
  tab.tap("Watch the ballet")
  expect not tab.overflows_horizontally(css("html"))
}

test "the shortcuts work, but don't change the game behind a ballet or a dialog" {
  tab = open_duet()
  click_squares(tab, "c1 c3 d6")
  tab.press("escape")
  expect headline_of(tab) == "Moon's cue. Choose a dancer."
  tab.click("Watch the ballet")
  for key in ["u", "escape", "?", "u"] { tab.press(key) }

  expect tab.is_visible("3 catches win.")
  tab.click("Close")
  expect headline_of(tab) == "Moon's cue. Choose a dancer."
  tab.press("u")
  expect headline_of(tab) == "Sun's cue. Choose a dancer."
}

test "a newcomer is offered the first rehearsal" {
  tab = open_page()
  tab.click("Teach me")
  expect headline_of(tab) == "The leap. Catch 1 rival in 1 cue."
}

test "beating the page brings an offer of the next level" {
  tab = resume("c1c3d6d4c3e5e6d5e5c5c6b5", page_dances: "moon", level: "soloist")
  click_squares(tab, "c5 a5")
  tab.click("Face the Principal")
  expect tab.texts(css(".moon h2")) == ["Moon The Principal"] and tab.is_disabled("Undo")
}

test "losing to the page brings an offer of the same match again" {
  tab = resume("c1c3d6d4c3e5e6d5e5c5c6b5", page_dances: "sun", level: "soloist")
  wait(1s)
  expect headline_of(tab) == "Sun wins by 3 catches to 0."
  tab.click("Dance again")
  expect headline_of(tab) == "The Soloist is thinking…"
}

test "beating the Prima brings no offer of a next level, and Dance again casts afresh against her" {
  set_time_limit(120s)
  tab = resume("{casting_c}f1d3e6c4d3b5c6c5b5d5f6e5", page_dances: "moon", level: "prima")
  click_squares(tab, "d5 f5")
  expect headline_of(tab) == "Sun wins by 3 catches to 0."
  expect tab.is_visible("Change places") and not tab.screen().contains("Face the")
  tab.click("Dance again")
  expect headline_of(tab) == "Aurora is next, with 8 of Sun's 8 left."
  expect players_of(tab) == ["Sun You", "Moon The Prima"]
}

test "random clicking breaks nothing" {
  set_time_limit(5m)
  open_page().run_random_steps(40)
}

test "How to play explains casting" {
  tab = open_page()
  tab.click("How to play")
  for words in [
    "Sun uses row 1, and Moon row 5 or 6",
    "add up to exactly 8",
    "Surprise me",
    "Change places",
  ] {
    expect tab.has_text(css(".help"), words)
  }
}
