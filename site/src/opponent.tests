import test_tabs { css, wait }
import ./helpers { click_squares, detail_of, headline_of, open_page, square, start_match }

with test_tabs

test "the page answers once, and its dancers can't be moved meanwhile" {
  tab = open_page()
  click_squares(tab, "b1 a1 e6 f6")
  expect headline_of(tab) == "The Understudy is thinking…"
  expect tab.name_of(square("e6")) == "e6, Myrtha of Moon"
  wait(3s)
  expect headline_of(tab) == "Your cue, Sun. Choose a dancer."
  expect tab.texts(css(".moon dd")) == ["0", "1", "23"]

  // Moon's two outer dancers have six moves each, and the two inner ones have seven.
  expect tab.is_visible("She weighed 26 positions with their queues, 1 turn ahead.")
}

test "Undo takes back the page's answer too, or stops it from coming" {
  tab = open_page()
  expect tab.is_disabled("Undo")
  opening = tab.screen()
  click_squares(tab, "c1 c3")
  wait(each(0s, 2s))
  tab.click("Undo")
  wait(2s)
  expect tab.screen() == opening
}

test "a new match drops the answer that was on its way" {
  tab = open_page()
  click_squares(tab, "c1 c3")
  start_match(tab, "friend")
  click_squares(tab, "c1 c3")
  wait(3s)
  expect headline_of(tab) == "Moon's cue. Choose a dancer."
}

test "the page opens if you dance Moon, and that move isn't yours to undo" {
  tab = open_page()
  start_match(tab, "principal", side: "moon")
  wait(2s)
  expect headline_of(tab) == "Your cue, Moon. Choose a dancer."
  expect tab.texts(css(".sheet h2")) == ["Sun The Principal", "Moon You"]
  expect tab.has_text(css(".sun .search"), "3 turns ahead") and tab.is_disabled("Undo")
}

// The search's claims hold at whatever depth it stops, even 0. With all eight dancers at their
// entrances, the Prima's budget runs out in the sixth turn.
test "each level looks further ahead than the last" {
  set_time_limit(120s)
  (level, depth) = each(
    ("understudy", "1 turn"),
    ("soloist", "2 turns"),
    ("principal", "3 turns"),
    ("prima", "5 turns"),
  )
  tab = open_page()
  start_match(tab, level, side: "moon")
  wait(1s)
  expect tab.has_text(css(".sun .search"), ", {depth} ahead.")
}

test "canceling the dialog leaves the match alone" {
  tab = open_page()
  click_squares(tab, "c1 c3")
  tab.click("New match")
  tab.click(css("input[value=prima]"))
  tab.click("Cancel")
  expect detail_of(tab) == "Aurora leaps to c3."
  expect tab.texts(css(".moon h2")) == ["Moon The Understudy"]
}

test "a hidden tab leaves the answer to one that's showing" {
  set_time_limit(120s)
  hidden = open_page()
  hidden.hide()
  tab = open_page()
  click_squares(tab, "b1 a1")
  tab.close()
  wait(2s)
  expect headline_of(hidden) == "The Understudy is thinking…"
  hidden.show()
  wait(1s)
  expect hidden.texts(css(".moon dd")) == ["0", "1", "23"]
}
