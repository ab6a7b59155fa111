import test_tabs { css }
import ./helpers { open_page, rehearse, start_match }

with test_tabs

test "a new match offers the players of the last one, whatever has been on the stage since" {
  set_time_limit(120s)
  (against, side) = each(("friend", none), ("soloist", some("sun")), ("principal", some("moon")))
  tab = open_page()
  start_match(tab, against, side: side)
  players = tab.texts(css(".sheet h2"))
  match each(0..4) {
    0 => {}
    1 => tab.reload()
    2 => tab.visit("/?ballet=c1c3")
    else => rehearse(tab, "fork")
  }

  tab.click("New match")
  tab.click("Raise the curtain")
  expect tab.texts(css(".sheet h2")) == players
}
