import test_tabs { BrowserTab, css, wait }
import ./helpers {
  click_squares, cues_left_of, detail_of, headline_of, open_duet, open_page, rehearse, resume,
  sheets_of, square,
}
import ./notations { match_a, match_b }

with test_tabs

test "a rehearsal can be missed, tried again and passed, and only a pass is ticked" {
  tab = open_page()
  rehearse(tab, "leap")
  expect headline_of(tab) == "The leap. Catch 1 rival in 1 cue."
  click_squares(tab, "c2 c3")
  expect headline_of(tab) == "Not this time."
  tab.click("Try again")
  click_squares(tab, "c2 e4")
  expect headline_of(tab) == "Brava!"
  tab.click("Next rehearsal")
  click_squares(tab, "b4 d2")
  expect headline_of(tab) == "Not this time."

  tab.reload()
  tab.click("Rehearsals")
  expect tab.texts(css("button:has(.passed)")) == ["1. The leap Catch 1 rival in 1 cue Passed"]
}

test "Moon defends in a puzzle, and the sheets count the puzzle's own cues" {
  tab = open_page()
  rehearse(tab, "fork")
  expect cues_left_of(tab) == ["2", "1"]
  tab.click("Hint")
  wait(300ms)
  expect headline_of(tab) == "Try Giselle to c4."
  click_squares(tab, "c4")
  wait(2s)
  expect cues_left_of(tab) == ["1", "0"]
}

fn take_hint(tab: BrowserTab) {
  tab.click("Hint")
  wait(300ms)
  hint = headline_of(tab)
  (_, some(to)) = hint.cut_text(" to ") else panic("there is no hint")
  click_squares(tab, to.first_bytes(2))
  wait(2s)
}

test "taking the page's own hints passes each rehearsal" {
  set_time_limit(5m)
  tab = open_page()
  for lesson in Lesson.all {
    rehearse(tab, lesson.name)
    for _ in 0..lesson.cues {
      expect (lesson, tab.is_visible("Brava!")) == (lesson, false)
      take_hint(tab)
    }

    expect (lesson, headline_of(tab)) == (lesson, "Brava!")
  }
}

test "rehearsing doesn't lose the match" {
  tab = open_duet()
  click_squares(tab, "b1 a1")
  rehearse(tab, "late")
  rehearse(tab, "leap")
  click_squares(tab, "c2 e4")
  if each(true, false) { tab.click("Back to the match") } else { tab.reload() }
  expect (headline_of(tab), detail_of(tab))
    == ("Moon's cue. Choose a dancer.", "Clara twirls to a1.")
}

test "rehearsing doesn't lose a match that the browser had no room to save" {
  tab = open_duet()
  tab.set_storage_full(true)
  click_squares(tab, "b1 a1")
  rehearse(tab, "leap")
  tab.click("Back to the match")
  expect detail_of(tab) == "Clara twirls to a1."
}

test "a rehearsal's last cue has no warning, since Moon won't answer it" {
  tab = open_page()
  rehearse(tab, "leap")
  click_squares(tab, "c2")
  tab.hover(square("c3"))
  expect detail_of(tab) == "Aurora to c3."
}

test "a newcomer who leaves a rehearsal for a new match still faces the Understudy" {
  tab = open_page()
  tab.click("Teach me")
  tab.click("New match")
  tab.click("Raise the curtain")
  expect tab.texts(css(".moon h2")) == ["Moon The Understudy"]
}

test "in Coda, Moon holds out until the third cue" {
  set_time_limit(5m)
  tab = open_page()
  tab.resize(320, 640)
  rehearse(tab, "coda")
  click_squares(tab, "b5 c6")
  wait(2s)
  expect ["d5, Myrtha of Moon", "d5, Nikiya of Moon"].any(
    it => tab.name_of(square("d5")).starts_with(it)
  )

  click_squares(tab, "c6")
  tab.hover(square("e4"))
  expect detail_of(tab) == "Clara to e4."
  click_squares(tab, "e4")
  wait(2s)
  expect tab.texts(css(".sun dd")) == ["0", "0", "1"]
  take_hint(tab)
  expect headline_of(tab) == "Brava!"
}

test "a rehearsal keeps its own delays, and leaves a cast match as it was, even half made" {
  set_time_limit(5m)
  tab = resume(each(match_b, "3a13c53d1"), opening: "cast")
  tab.resize(320, 640)
  before = tab.screen()
  rehearse(tab, "coda")
  expect tab.texts(css(".line h3"))
    == ["Clara 2 cues late", "Giselle 3 cues late", "Myrtha 2 cues late", "Nikiya 3 cues late"]
  for _ in 0..3 { take_hint(tab) }

  expect headline_of(tab) == "Brava!"
  tab.click("Back to the match")
  expect tab.screen() == before
}

test "Undo in a rehearsal takes back Moon's answer too, and never reaches the match" {
  set_time_limit(120s)
  tab = resume(match_a)
  match_sheets = sheets_of(tab)
  rehearse(tab, "fork")
  start = sheets_of(tab)
  click_squares(tab, "e6 c4")
  wait(2s)
  expect cues_left_of(tab) == ["1", "0"]
  tab.click("Undo")
  expect sheets_of(tab) == start and tab.is_disabled("Undo")
  tab.click("Back to the match")
  expect sheets_of(tab) == match_sheets

  // This button is where "Back to the match" was, so a quick click would be a double press.
  tab.press_in("Watch the ballet", "enter")
  expect detail_of(tab) == "Turn 1 of 10"
}

test "no rehearsal follows Coda, and Teach me goes once it has been passed" {
  set_time_limit(120s)
  tab = open_page()
  expect tab.is_visible("Teach me")
  rehearse(tab, "coda")
  for _ in 0..3 { take_hint(tab) }

  expect headline_of(tab) == "Brava!" and not tab.is_visible("Next rehearsal")
  tab.click("Back to the match")
  expect not tab.is_visible("Teach me")
}

test "a newcomer is offered the first rehearsal" {
  tab = open_page()
  tab.click("Teach me")
  expect headline_of(tab) == "The leap. Catch 1 rival in 1 cue."
}
