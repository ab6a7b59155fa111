import test_tabs { BrowserTab, css, wait }
import ./helpers {
  click_squares, cues_left_of, detail_of, headline_of, lines_of, make_entrances, open_page,
  players_of, resume, square, start_match,
}

with test_tabs

test "the page answers once, and its dancers can't be moved meanwhile" {
  tab = open_page()
  click_squares(tab, "b1 a1 e6 f6")
  expect headline_of(tab) == "The Understudy is thinking…"
  expect tab.name_of(square("e6")) == "e6, Myrtha of Moon"
  wait(3s)
  expect headline_of(tab) == "Your cue, Sun. Choose a dancer."
  expect tab.texts(css(".moon dd")) == ["0", "1", "23"]

  // Moon's two outer dancers have six moves each, and the two inner ones have seven.
  expect tab.is_visible("She weighed 26 positions with their queues, 1 turn ahead.")
}

test "Undo takes back the page's answer too, or stops it from coming" {
  tab = open_page()
  expect tab.is_disabled("Undo")
  opening = tab.screen()
  click_squares(tab, "c1 c3")
  wait(each(0s, 2s))
  tab.click("Undo")
  wait(2s)
  expect tab.screen() == opening
}

test "a new match drops the answer that was on its way" {
  tab = open_page()
  click_squares(tab, "c1 c3")
  start_match(tab, "friend")
  click_squares(tab, "c1 c3")
  wait(3s)
  expect headline_of(tab) == "Moon's cue. Choose a dancer."
}

test "the page opens if you dance Moon, and that move isn't yours to undo" {
  tab = open_page()
  start_match(tab, "principal", side: "moon")
  wait(2s)
  expect headline_of(tab) == "Your cue, Moon. Choose a dancer."
  expect players_of(tab) == ["Sun The Principal", "Moon You"]
  expect tab.has_text(css(".sun .search"), "3 turns ahead") and tab.is_disabled("Undo")
}

// The search's claims hold at whatever depth it stops, even 0. With all eight dancers at their
// entrances, the Prima's budget runs out in the sixth turn.
test "each level looks further ahead than the last" {
  set_time_limit(120s)
  (level, depth) = each(
    ("understudy", "1 turn"),
    ("soloist", "2 turns"),
    ("principal", "3 turns"),
    ("prima", "5 turns"),
  )
  tab = open_page()
  start_match(tab, level, side: "moon")
  wait(1s)
  expect tab.has_text(css(".sun .search"), ", {depth} ahead.")
}

test "a hidden tab leaves the answer to one that's showing" {
  set_time_limit(120s)
  hidden = open_page()
  hidden.hide()
  tab = open_page()
  click_squares(tab, "b1 a1")
  tab.close()
  wait(2s)
  expect headline_of(hidden) == "The Understudy is thinking…"
  hidden.show()
  wait(1s)
  expect hidden.texts(css(".moon dd")) == ["0", "1", "23"]
}

fn count_entered(tab: BrowserTab) -> Int { tab.count(css(".line small")) }

test "the page answers an entrance at every level, and one Undo takes back both or stops it" {
  set_time_limit(5m)
  tab = open_page()
  start_match(tab, each("understudy", "soloist", "principal", "prima"), opening: "cast")
  for (pause, entered) in [(0s, 1), (2s, 2)] {
    make_entrances(tab, "3a1")
    wait(pause)
    expect count_entered(tab) == entered
    tab.click("Undo")
    wait(1s)
    expect count_entered(tab) == 0 and tab.is_disabled("Undo")
  }
}

test "the page brings on Aurora if you dance Moon, and that's not yours to make or to undo" {
  set_time_limit(120s)
  tab = open_page()
  start_match(tab, "soloist", side: "moon", opening: "cast")
  tab.press("1")
  click_squares(tab, "a1")
  expect detail_of(tab) == "The Soloist is casting Aurora…" and tab.count(css(".target")) == 0
  expect tab.is_disabled("Surprise me") and tab.is_disabled("1 cue late")
  wait(2s)
  expect headline_of(tab) == "Odile is next, with 8 of Moon's 8 left."
  expect count_entered(tab) == 1 and tab.is_disabled("Undo")
}

test "the page's entrances vary from match to match" {
  set_time_limit(120s)
  tab = open_page()
  tab.resize(320, 800)
  var seen = Set<Text>()
  for _ in 0..6 {
    start_match(tab, "prima", side: "moon", opening: "cast")
    wait(700ms)
    seen.add(detail_of(tab))
  }

  expect seen.size >= 3 and seen.all(it => it.starts_with("Aurora enters on"))
}

test "after a surprise, Undo takes back your last entrance and all that the page did after it" {
  set_time_limit(120s)
  (page_dances, entered, cues_left) = each(("moon", 6, "24 24"), ("sun", 7, "23 24"))
  tab = resume("", page_dances: page_dances, opening: "cast")
  wait(1s)
  tab.click("Surprise me")
  wait(2s)
  expect count_entered(tab) == 8 and cues_left_of(tab).join(" ") == cues_left
  tab.click("Undo")
  wait(1s)
  expect count_entered(tab) == entered and tab.is_enabled("Surprise me")
}

test "two tabs that both owe an entrance make just one, and agree on it" {
  set_time_limit(120s)
  tabs = [resume("", page_dances: "moon", opening: "cast"), open_page()]
  for tab in tabs { tab.resize(320, 800) }

  for i, entrance in ["2a1", "2b1", "2c1", "2d1"] {
    make_entrances(tabs[i % 2], entrance)
    wait(1s)
    expect count_entered(tabs[0]) == 2 * i + 2
    expect lines_of(tabs[0]) == lines_of(tabs[1])
  }
}
