import test_tabs { css, wait }
import ./helpers { click_squares, detail_of, headline_of, open_duet, open_page }

with test_tabs

test "a reload brings back the match, its queues and the settings" {
  tab = open_duet()
  click_squares(tab, "d1 d3 e6 c4")
  tab.click("Warnings")
  tab.click("Mute")
  before = tab.screen()
  tab.reload()
  expect tab.screen() == before
  expect tab.is_visible("Unmute") and not tab.is_checked("Warnings")
}

test "the page still answers a move that was made just before a reload" {
  tab = open_page()
  click_squares(tab, "b1 a1")
  tab.reload()
  wait(1s)
  expect tab.texts(css(".moon dd")) == ["0", "1", "23"]
}

test "a saved match that breaks the rules gives way to a new one" {
  tab = open_page()
  tab.store(:local, "match", `{"notation":"c1c6"}`)
  tab.reload()
  expect headline_of(tab) == "Sun's cue. Choose a dancer." and tab.is_disabled("Undo")
}

test "Undo in a tab that was left open takes back one move, and not what another tab has played" {
  set_time_limit(120s)
  older = open_duet()
  click_squares(older, "c1 c3")
  newer = open_page()
  click_squares(newer, "e6 f6 b1 a1 f6 e6")
  newer.close()
  older.click("Undo")
  older.reload()
  expect detail_of(older) == "Clara twirls to a1."
}

test "coming back to a tab that owed an answer doesn't wipe out what another tab has played" {
  set_time_limit(120s)
  older = open_page()
  click_squares(older, "b1 a1")
  older.hide()
  newer = open_page()
  wait(2s)
  click_squares(newer, "e1 f1")
  wait(3s)
  played = newer.texts(css(".line"))
  newer.close()
  older.show()
  wait(3s)
  older.reload()
  expect older.texts(css(".line")) == played
}
