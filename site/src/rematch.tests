// "Dance again" and "Face the…", one of which is offered when a match is over.
import test_tabs { css, wait }
import ./helpers { click_squares, headline_of, offer_in, players_of, resume }
import ./notations { casting_c, quick_win }

with test_tabs

test "beating the page brings an offer of the next level" {
  tab = resume("c1c3d6d4c3e5e6d5e5c5c6b5", page_dances: "moon", level: "soloist")
  click_squares(tab, "c5 a5")
  tab.click("Face the Principal")
  expect tab.texts(css(".moon h2")) == ["Moon The Principal"] and tab.is_disabled("Undo")
}

test "losing to the page brings an offer of the same match again" {
  tab = resume("c1c3d6d4c3e5e6d5e5c5c6b5", page_dances: "sun", level: "soloist")
  wait(1s)
  expect headline_of(tab) == "Sun wins by 3 catches to 0."
  tab.click("Dance again")
  expect headline_of(tab) == "The Soloist is thinking…"
}

test "beating the Prima brings no offer of a next level, and Dance again casts afresh against her" {
  set_time_limit(120s)
  tab = resume("{casting_c}f1d3e6c4d3b5c6c5b5d5f6e5", page_dances: "moon", level: "prima")
  click_squares(tab, "d5 f5")
  expect headline_of(tab) == "Sun wins by 3 catches to 0."
  expect tab.is_visible("Change places") and not tab.screen().contains("Face the")
  tab.click("Dance again")
  expect headline_of(tab) == "Aurora is next, with 8 of Sun's 8 left."
  expect players_of(tab) == ["Sun You", "Moon The Prima"]
}

test "Dance again and Face the… keep a cast match's opening, and cast afresh" {
  set_time_limit(5m)
  (page_dances, button, side) =
    each(("moon", "Face the Soloist", "Sun"), ("sun", "Dance again", "Moon"))

  // This casting is the classic opening, so the same seven moves win it.
  notation = "1c11d62b12e62e12b63d13c6{quick_win}"
  tab = resume(notation, page_dances: page_dances, opening: "cast")
  tab.click(button)
  expect headline_of(tab) == "Aurora is next, with 8 of Sun's 8 left."
  expect offer_in(tab)
    == ["You as {side} against the Understudy, in a cast match, with 7 turns played."]
}
