import test_tabs { css }
import ./helpers { click_squares, detail_of, open_page, players_of, square, start_match }

with test_tabs

test "README.md's first catch goes just as it says" {
  set_time_limit(120s)
  tab = open_page()
  expect players_of(tab) == ["Sun You", "Moon The Understudy"]
  start_match(tab, "friend", opening: "classic")
  click_squares(tab, "c1 c3")
  expect detail_of(tab) == "Aurora leaps to c3."
  expect tab.name_of(square("c1")) == "c1, Aurora's shadow"
  click_squares(tab, "d6 d4")
  expect detail_of(tab) == "Odile leaps to d4. Look after Aurora."
  click_squares(tab, "c3 e5")
  expect detail_of(tab) == "Aurora leaps to e5. Aurora and her shadow catch Odile!"
  expect tab.name_of(square("c3")) == "c3, Aurora's shadow"
}

test "the page fits a phone, and a finger can play" {
  tab = open_page()
  tab.resize(360, 740)
  expect not tab.overflows_horizontally(css("html"))
  expect tab.bounding_box(css("canvas")).width > 330.0
  expect not tab.overflows_horizontally(css(".sheet"))
  for name in ["c1", "c3"] { tab.tap(square(name)) }

  expect detail_of(tab) == "Aurora leaps to c3."
  tab.tap("Watch the ballet")
  expect not tab.overflows_horizontally(css("html"))
}

test "random clicking breaks nothing" {
  set_time_limit(5m)
  open_page().run_random_steps(40)
}

test "How to play explains casting" {
  tab = open_page()
  tab.click("How to play")
  for words in [
    "Sun uses row 1, and Moon row 5 or 6",
    "add up to exactly 8",
    "Surprise me",
    "Change places",
  ] {
    expect tab.has_text(css(".help"), words)
  }
}
