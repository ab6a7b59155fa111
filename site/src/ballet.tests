import test_tabs { css, wait }
import ./helpers {
  brightness, click_squares, color_near, detail_of, headline_of, make_moves, open_duet, open_page,
  start_match,
}
import ./notations { match_a, match_c, quick_win }

with test_tabs

test "a finished match replays from its first step to its curtain call" {
  set_time_limit(120s)
  tab = open_duet()
  make_moves(tab, quick_win)
  expect headline_of(tab) == "Sun wins by 3 catches to 0." and tab.is_disabled("Hint")

  tab.click("Watch the ballet")
  expect (headline_of(tab), detail_of(tab)) == ("Aurora leaps to c3.", "Turn 1 of 7")
  expect tab.texts(css(".sun dd")) == ["0", "0", "24"]

  // After three turns the spotlight is on Aurora, who has made one catch.
  tab.type("Turn", "3")
  expect tab.texts(css(".sun dd")) == ["1", "1", "22"]
  expect brightness(color_near(tab, "e5", right: 40.0))
    > 3 * brightness(color_near(tab, "a3", right: 40.0))

  tab.type("Turn", "6")
  tab.type("Tempo", "Allegro")
  tab.click("Play")
  wait(3s)
  expect (headline_of(tab), detail_of(tab)) == ("Sun wins by 3 catches to 0.", "Curtain call")
  tab.click("Play")
  expect detail_of(tab) == "Turn 1 of 7"
}

test "the game waits while its ballet is watched" {
  set_time_limit(120s)
  tab = open_page()
  expect tab.is_disabled("Watch the ballet")
  click_squares(tab, "c1 c3")
  tab.click("Watch the ballet")
  tab.click("Pause")
  wait(3s)
  expect detail_of(tab) == "Turn 1 of 1"
  tab.click("Play")
  wait(3s)
  expect headline_of(tab) == "Intermission"

  tab.click("Back to the game")
  expect headline_of(tab) == "The Understudy is thinking…"
  wait(1s)
  expect headline_of(tab) == "Your cue, Sun. Choose a dancer."
}

test "a new match ends the ballet" {
  tab = open_page()
  click_squares(tab, "c1 c3")
  tab.click("Watch the ballet")
  start_match(tab, "friend")
  expect headline_of(tab) == "Sun's cue. Choose a dancer."
}

test "a caption begins with Next just while the ballet is stopped before its step" {
  set_time_limit(120s)
  tab = open_page("/?ballet={match_a}")
  tab.type("Turn", "7")
  expect headline_of(tab) == "Next: Myrtha leaps to c5."
  tab.click("Play")
  expect headline_of(tab) == "Myrtha leaps to c5."
  wait(600ms)
  tab.click("Pause")
  expect headline_of(tab) == "Myrtha leaps to c5."
  tab.type("Turn", "0")
  expect headline_of(tab) == "Next: Clara leaps to d3."
  tab.type("Turn", "10")
  expect headline_of(tab) == "Intermission"
}

test "paused during a catch, Giselle's sheet goes by her shadow, which has landed on d3" {
  set_time_limit(120s)
  tab = open_page("/?ballet={match_c}")
  tab.type("Turn", "2")
  tab.click("Play")
  wait(2s)
  tab.click("Pause")
  expect detail_of(tab) == "Turn 3 of 7"
  expect tab.texts(css("[data-dancer=giselle] .queue")) == ["Shadow d3 2 up and left to b5"]
  tab.click("Play")
  wait(15s)
  expect detail_of(tab) == "Curtain call"
}
