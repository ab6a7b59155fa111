import test_tabs
import ./helpers { click_squares, detail_of, headline_of, open_duet, open_page }

with test_tabs

test "a ballet's link has its moves" {
  tab = open_duet()
  click_squares(tab, "c1 c3 d6 d4")
  tab.click("Watch the ballet")
  tab.click("Copy link")
  expect (tab.copied() else "").ends_with("/?ballet=c1c3d6d4")
}

test "a link shows its ballet, and leaves the visitor's own match alone" {
  tab = open_duet()
  click_squares(tab, "b1 a1")
  tab.visit("/?ballet=c1c3d6d4")
  expect headline_of(tab) == "Please take your seat."
  tab.click("Begin the ballet")
  expect (headline_of(tab), detail_of(tab)) == ("Aurora leaps to c3.", "Turn 1 of 2")
  tab.click("Back to the game")
  tab.reload()
  expect detail_of(tab) == "Clara twirls to a1."
}

test "a broken link says so" {
  tab = open_page("/?ballet={each("c1c3d6", "")}")
  expect tab.is_visible("This link's ballet can't be read. It may have been cut short.")
  expect headline_of(tab) == "Your cue, Sun. Choose a dancer."
}
