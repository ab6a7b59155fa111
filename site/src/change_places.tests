// Change places, and the return match that it starts.
import test_tabs { BrowserTab, becomes_true, css, wait }
import ./helpers {
  click_squares, cues_left_of, delay_button, go_back, headline_of, is_within, lines_of, offer_in,
  open_page, players_of, rehearse, resume, scores_of, sheets_of, start_match, use_window,
}
import ./notations { casting_c, match_c }

with test_tabs

const returned_lines: List<Text> = [
  "Aurora 2 cues late Shadow e1 wait wait",
  "Clara 1 cue late Shadow a1 wait",
  "Kitri 3 cues late Shadow d1 wait wait wait",
  "Giselle 2 cues late Shadow b1 wait wait",
  "Odile 3 cues late Shadow f6 wait wait wait",
  "Myrtha 3 cues late Shadow c6 wait wait wait",
  "Sylvia 1 cue late Shadow d6 wait",
  "Nikiya 1 cue late Shadow a6 wait",
]

test "Change places is offered once match C is over, and its casting carries over to every tab" {
  set_time_limit(120s)
  tab = resume("{casting_c}f1d3e6c4d3b5c6c5b5d5f6e5")
  other = open_page()
  expect not tab.is_visible("Change places")
  click_squares(tab, "d5 f5")
  expect headline_of(tab) == "Sun wins by 3 catches to 0." and tab.is_visible("Dance again")
  tab.click("Change places")
  expect lines_of(tab) == returned_lines and not tab.screen().contains("row 2")
  tab.reload()
  for it in [tab, other, open_page()] {
    expect lines_of(it) == returned_lines and players_of(it) == ["Sun", "Moon"]
    expect scores_of(it) == ["0", "0", "24", "0", "0", "24"]
    expect headline_of(it) == "Sun's cue. Choose a dancer." and not it.is_visible("Change places")
  }
}

test "a return match has its own link, and changing places again gives casting C" {
  set_time_limit(120s)
  tab = resume(casting_c)
  first = sheets_of(tab)
  click_squares(tab, "f1 d3 e6 c4 d3 b5 c6 c5 b5 d5 f6 e5 d5 f5")
  tab.click("Change places")
  click_squares(tab, "b1 d3 d6 f4 d3 d5 c6 e4 d1 f3 f4 f2 e1 e2 f2 d2")
  expect headline_of(tab) == "Moon wins by 3 catches to 0."
  tab.click("Watch the ballet")
  tab.click("Copy link")
  expect (tab.copied() else "").ends_with(
    "?ballet=2e13f61a13c63d11d62b11a6b1d3d6f4d3d5c6e4d1f3f4f2e1e2f2d2"
  )
  tab.click("Back to the game")
  tab.click("Change places")
  expect sheets_of(tab) == first
}

test "Undo in a return match takes off just Nikiya, and the finished match is the previous one" {
  set_time_limit(120s)
  tab = resume(match_c)
  finished = sheets_of(tab)
  tab.click("Change places")
  tab.click("Undo")
  expect lines_of(tab) == returned_lines[..7] + ["Nikiya Yet to enter"]
  go_back(tab)
  expect sheets_of(tab) == finished and headline_of(tab) == "Sun wins by 3 catches to 0."
  expect offer_in(tab) == ["Two friends, in a cast match, with 7 of 8 entrances made."]
  tab.click("Dance again")
  expect tab.count(css(".queue", text: "Yet to enter")) == 8
}

test "Change places after a classic win gives the same level Sun, and the first move" {
  set_time_limit(120s)
  tab = resume("c1c3b6d4c3e5c6d5e5c5e6c4", page_dances: "moon", level: "soloist")
  click_squares(tab, "c5 c3")
  expect tab.is_visible("Face the Principal")
  tab.click("Change places")
  expect players_of(tab) == ["Sun The Soloist", "Moon You"]
  expect headline_of(tab) == "The Soloist is thinking…"
  expect lines_of(tab) == lines_of(open_page(browser: "newcomer"))
  expect becomes_true(5s, () => headline_of(tab) == "Your cue, Moon. Choose a dancer.")
  expect cues_left_of(tab) == ["23", "24"] and tab.is_disabled("Undo")
  expect offer_in(tab) == ["You as Sun against the Soloist, with 7 turns played."]
}

test "whoever lost match C as Moon to the Prima has the first cue, with her own troupe" {
  set_time_limit(120s)
  tab = resume(match_c, page_dances: "sun", level: "prima")
  tab.click("Change places")
  wait(2s)
  expect players_of(tab) == ["Sun You", "Moon The Prima"] and lines_of(tab) == returned_lines
  expect headline_of(tab) == "Your cue, Sun. Choose a dancer."
}

test "a match that runs to its last cue and is drawn has a return match" {
  set_time_limit(120s)
  tab = resume(casting_c + "a1a2b6b5a2a1b5b6".repeat(12))
  expect headline_of(tab) == "It's a draw, on catches and on roses."
  tab.click("Change places")
  expect lines_of(tab) == returned_lines
  expect offer_in(tab) == ["Two friends, in a cast match, with 48 turns played."]
}

test "Change places isn't offered when a rehearsal ends, or at a curtain call" {
  set_time_limit(120s)
  tab = resume(match_c)
  for (squares, headline) in [("c2 c3", "Not this time."), ("c2 e4", "Brava!")] {
    rehearse(tab, "leap")
    click_squares(tab, squares)
    expect headline_of(tab) == headline and not tab.is_visible("Change places")
  }

  tab.click("Back to the match")
  expect tab.is_visible("Change places")
  tab.click("Watch the ballet")
  tab.type("Turn", "7")
  expect tab.is_visible("Curtain call") and not tab.is_visible("Change places")
}

test "the page says who had to step back to row 1, and her match can be read back" {
  set_time_limit(120s)
  (notation, who, aurora) = each(
    ("3a12a53d11f61c13c61f12e6f1d3e6c4d3b5c6c5b5d5f6e5d5f5", "Aurora starts", "f1"),
    ("3a12e53d11f61c13c51f12e6f1d3e6c4d3b5e5e4b5d5f6e5d5f5", "Aurora and Kitri start", "c1"),
  )
  tab = resume(notation)
  tab.click("Change places")
  expect tab.is_visible("Sun can't enter on row 2, so {who} on row 1.")
  tab.reload()
  expect lines_of(tab)[0] == "Aurora 2 cues late Shadow {aurora} wait wait"
  expect headline_of(tab) == "Sun's cue. Choose a dancer."
}

fn delays_of(tab: BrowserTab) -> List<Text> { tab.texts(css(".line h3")) }

test "after Undo, neither a person, the opponent nor Surprise me changes a return match's delays" {
  set_time_limit(5m)
  tab = resume(match_c, page_dances: "sun")
  tab.click("Change places")
  delays = delays_of(tab)
  for _ in 0..4 { tab.click("Undo") }

  other = open_page()
  expect other.count(css(".queue", text: "Yet to enter")) == 8
  tab.close()
  other.press("3")
  expect other.is_disabled("1 cue late") and other.is_disabled("3 cues late")
  click_squares(other, "c1")
  wait(1s)

  // It's put away as the previous match, and brought back.
  start_match(other, "friend")
  other.reload()
  go_back(other)
  other.click("Surprise me")
  expect delays_of(other) == delays and lines_of(other)[0].contains("Shadow c1")
}

test "Dance again after a return match lets any delay be chosen" {
  set_time_limit(120s)
  tab = resume(match_c)
  tab.click("Change places")
  click_squares(tab, "b1 d3 d6 f4 d3 d5 c6 e4 d1 f3 f4 f2 e1 e2 f2 d2")
  tab.click("Dance again")
  expect [1, 2, 3].all(delay => tab.is_enabled(delay_button(delay)))
}

test "a browser with no room to keep the finished match doesn't lose it" {
  set_time_limit(120s)
  tab = resume(match_c)
  finished = sheets_of(tab)
  tab.set_storage_full(true)
  tab.click("Change places")
  expect lines_of(tab) == returned_lines
  if each(true, false) { tab.reload() } else { go_back(tab) }
  expect sheets_of(tab) == finished
}

test "Change places is beside the other offer, and in view on a laptop and a phone" {
  set_time_limit(120s)
  (page_dances, other_offer) = each(("sun", "Dance again"), ("moon", "Face the Principal"))
  tab = resume(match_c, page_dances: page_dances, level: "soloist")
  for (width, height) in [(1366, 650), (360, 640)] {
    screen = use_window(tab, width, height)
    (button, other) = (tab.bounding_box("Change places"), tab.bounding_box(other_offer))
    expect button.y == other.y and is_within(button, screen) and is_within(other, screen)
  }
}
