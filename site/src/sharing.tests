import test_tabs { css }
import ./helpers { click_squares, detail_of, headline_of, open_duet, open_page }
import ./notations { casting_b, match_b, miscast }

with test_tabs

test "a ballet's link has its moves" {
  tab = open_duet()
  click_squares(tab, "c1 c3 d6 d4")
  tab.click("Watch the ballet")
  tab.click("Copy link")
  expect (tab.copied() else "").ends_with("/?ballet=c1c3d6d4")
}

test "a link shows its ballet, and leaves the visitor's own match alone" {
  tab = open_duet()
  click_squares(tab, "b1 a1")
  tab.visit("/?ballet=c1c3d6d4")
  expect headline_of(tab) == "Please take your seat."
  tab.click("Begin the ballet")
  expect (headline_of(tab), detail_of(tab)) == ("Aurora leaps to c3.", "Turn 1 of 2")
  tab.click("Back to the game")
  tab.reload()
  expect detail_of(tab) == "Clara twirls to a1."
}

test "a broken link says so" {
  tab = open_page("/?ballet={each("c1c3d6", "")}")
  expect tab.is_visible("This link's ballet can't be read. It may have been cut short.")
  expect headline_of(tab) == "Your cue, Sun. Choose a dancer."
}

test "a linked ballet has its own delays, and the visitor's match keeps hers" {
  set_time_limit(120s)
  tab = open_duet()
  click_squares(tab, "b1 a1")
  tab.visit("/?ballet={match_b}")
  tab.type("Turn", "4")
  expect detail_of(tab) == "Turn 5 of 5"
  expect headline_of(tab) == "Next: Aurora leaps to e5. Aurora and her shadow catch Odile!"
  expect tab.texts(css("[data-dancer=aurora] h3")) == ["Aurora 3 cues late"]
  tab.click("Copy link")
  expect (tab.copied() else "").ends_with("/?ballet=3a13c53d11f61c12b61f12e6a1a3c5d4a3c5f6f4c5e5")
  tab.click("Back to the game")
  expect tab.texts(css("[data-dancer=aurora] h3")) == ["Aurora 1 cue late"]
}

test "a link can't be read if its casting breaks a rule, or if no move follows" {
  set_time_limit(120s)
  notations = miscast + [casting_b, "3a1"]
  tab = open_page("/?ballet={notations[each(0..notations.size)]}")
  expect tab.is_visible("This link's ballet can't be read. It may have been cut short.")
  expect headline_of(tab) == "Your cue, Sun. Choose a dancer."
}
