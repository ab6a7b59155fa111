import test_tabs { css, wait }
import ./helpers {
  click_squares, detail_of, is_within, open_page, players_of, rehearse, resume, start_match,
  use_window,
}
import ./notations { match_a, match_b, match_c }

with test_tabs

test "a new match offers the players of the last one, whatever has been on the stage since" {
  set_time_limit(120s)
  (against, side) = each(("friend", none), ("soloist", some("sun")), ("principal", some("moon")))
  tab = open_page()
  start_match(tab, against, side: side)
  players = players_of(tab)
  match each(0..4) {
    0 => {}
    1 => tab.reload()
    2 => tab.visit("/?ballet=c1c3")
    else => rehearse(tab, "fork")
  }

  tab.click("New match")
  tab.click("Raise the curtain")
  expect players_of(tab) == players
}

test "New match starts on the current match's opening, whatever has been on the stage since" {
  set_time_limit(120s)
  (opening, link) = each(("classic", match_b), ("cast", match_a))
  tab = open_page()
  tab.click("New match")
  expect tab.is_checked(css("input[value=classic]"))
  tab.click("Cancel")
  start_match(tab, "friend", opening: opening)
  tab.visit("/?ballet={link}")
  for _ in 0..2 {
    tab.click("New match")
    expect tab.is_checked(css("input[value={opening}]"))
    tab.click("Cancel")
    rehearse(tab, "leap")
  }
}

test "New match opens with both ways to leave for a match in view, and every choice can be made" {
  set_time_limit(5m)
  (width, height) = each((1366, 650), (360, 640), (320, 480))

  // This has the longest description of a previous match.
  tab = resume(match_c, page_dances: "sun")
  screen = use_window(tab, width, height)
  tab.click("Dance again")
  tab.click("New match")
  wait(1s)
  frame = tab.bounding_box(css("dialog"))
  expect is_within(frame, screen)
  for button in ["Raise the curtain", "Back to the previous match"] {
    expect is_within(tab.bounding_box(button), frame)
  }

  for name in "cast classic moon sun understudy soloist principal prima friend".words() {
    choice = css("input[value={name}]")
    tab.click(choice)
    expect tab.is_checked(choice)
    expect is_within(tab.bounding_box(choice), tab.bounding_box(css(".choices")))
  }
}

test "canceling New match leaves the match alone" {
  tab = open_page()
  click_squares(tab, "c1 c3")
  tab.click("New match")
  tab.click(css("input[value=prima]"))
  tab.click("Cancel")
  expect detail_of(tab) == "Aurora leaps to c3."
  expect tab.texts(css(".moon h2")) == ["Moon The Understudy"]
}
