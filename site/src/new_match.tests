import test_tabs { BrowserTab, css, wait }
import ./helpers {
  click_squares, detail_of, headline_of, match_a, open_page, rehearse, resume, start_match,
}

with test_tabs

test "a new match offers the players of the last one, whatever has been on the stage since" {
  set_time_limit(120s)
  (against, side) = each(("friend", none), ("soloist", some("sun")), ("principal", some("moon")))
  tab = open_page()
  start_match(tab, against, side: side)
  players = tab.texts(css(".sheet h2"))
  match each(0..4) {
    0 => {}
    1 => tab.reload()
    2 => tab.visit("/?ballet=c1c3")
    else => rehearse(tab, "fork")
  }

  tab.click("New match")
  tab.click("Raise the curtain")
  expect tab.texts(css(".sheet h2")) == players
}

// What the dialog says of the previous match, which is nothing if it offers none.
fn offer_in(tab: BrowserTab) -> List<Text> {
  tab.click("New match")
  offer = tab.texts(css(".previous small"))
  expect tab.is_visible("Back to the previous match") == not offer.is_empty()
  tab.click("Cancel")
  offer
}

fn go_back(tab: BrowserTab) {
  tab.click("New match")
  tab.click("Back to the previous match")
}

// The players, the score and the queues.
fn sheets_of(tab: BrowserTab) -> List<Text> { tab.texts(css(".sheet h2, .sheet dd, .line")) }

test "the previous match outlasts a reload, and matches in which no person moved" {
  set_time_limit(5m)
  tab = resume(match_a)
  before = sheets_of(tab)
  expect offer_in(tab) == []
  start_match(tab, "soloist", side: "moon")
  wait(2s)
  expect headline_of(tab) == "Your cue, Moon. Choose a dancer."
  start_match(tab, "prima", side: "sun")
  tab.reload()
  expect offer_in(tab) == ["Two friends, with 10 turns played."]

  go_back(tab)
  expect sheets_of(tab) == before and tab.texts(css(".sheet h2")) == ["Sun", "Moon"]
  expect tab.texts(css(".sheet dd")) == ["0", "9", "19", "0", "5", "19"]
  expect offer_in(tab) == []
}

test "going back swaps the two matches, in every tab" {
  set_time_limit(5m)
  tab = resume(match_a)
  other = open_page()
  first = sheets_of(tab)
  start_match(tab, "friend")
  click_squares(tab, "c1 c3")
  second = sheets_of(tab)
  go_back(tab)
  expect sheets_of(tab) == first and sheets_of(other) == first
  expect offer_in(other) == ["Two friends, with 1 turn played."]
  go_back(other)
  expect sheets_of(tab) == second and sheets_of(other) == second
  expect detail_of(tab) == "Aurora leaps to c3."
}

test "a finished match is kept too, with its level and sides" {
  set_time_limit(5m)
  (page_dances, button, side) =
    each(("moon", "Face the Soloist", "Sun"), ("sun", "Dance again", "Moon"))
  tab = resume("c1c3d6d4c3e5e6d5e5c5c6b5c5a5", page_dances: page_dances)
  before = sheets_of(tab)
  tab.click(button)
  expect offer_in(tab) == ["You as {side} against the Understudy, with 7 turns played."]
  go_back(tab)
  wait(2s)
  expect sheets_of(tab) == before and headline_of(tab) == "Sun wins by 3 catches to 0."
}

test "a previous match that can't be read isn't offered, and the current one is unharmed" {
  set_time_limit(5m)
  tab = resume(match_a)
  before = sheets_of(tab)
  unknown_level = `{"opponent":{"level":"diva","troupe":"sun"},"notation":"c1c3d6d4"}`
  for text in [`{"notation":"c1`, `{"notation":"c1c6"}`, unknown_level, "7"] {
    tab.store(:local, "previous", text)
    tab.reload()
    expect offer_in(tab) == [] and sheets_of(tab) == before
  }

  start_match(tab, "friend")
  go_back(tab)
  expect sheets_of(tab) == before
}
