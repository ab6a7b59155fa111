import test_tabs { BrowserTab, css, wait }
import ./helpers {
  click_squares, color_near, delay_button, detail_of, headline_of, is_amber, is_blue, lines_of,
  make_entrances, open_page, resume, scores_of, square, tutu_on,
}
import ./notations { match_b, miscast }

with test_tabs

fn delays_in(tab: BrowserTab) -> List<Int> {
  [1, 2, 3].filter(delay => tab.is_enabled(delay_button(delay)))
}

fn expect_refusal(tab: BrowserTab, name: Str, reason: Str) {
  before = (headline_of(tab), lines_of(tab), tab.stored(:local, "match"))
  click_squares(tab, name)
  expect detail_of(tab) == reason
  expect (headline_of(tab), lines_of(tab), tab.stored(:local, "match")) == before
}

test "casting B is made an entrance at a time, and each mistake is explained" {
  set_time_limit(5m)
  tab = resume("", opening: "cast")
  expect headline_of(tab) == "Aurora is next, with 8 of Sun's 8 left."
  expect tab.count(css(".queue", text: "Yet to enter")) == 8 and tab.is_disabled("Undo")
  expect_refusal(tab, "a1", "Choose Aurora's delay first.")
  tab.click("3 cues late")
  expect_refusal(tab, "a2", "Aurora enters on row 1, like all of Sun's dancers.")
  click_squares(tab, "a1")

  expect detail_of(tab)
    == "Aurora enters on a1, 3 cues late. Choose Odile's delay, and then a ringed square."
  expect lines_of(tab)[..2] == ["Aurora 3 cues late Shadow a1 wait wait wait", "Clara Yet to enter"]
  expect tab.texts(css(".cued h2")) == ["Moon"]
  tab.click("3 cues late")
  expect_refusal(tab, "c4", "Odile enters on row 5 or 6, like all of Moon's dancers.")
  click_squares(tab, "c5")
  tab.click("3 cues late")
  expect_refusal(tab, "a1", "Aurora is on a1. Clara needs an empty square.")
  click_squares(tab, "d1")
  make_entrances(tab, "1f6")

  turns: List<(Text, List<Int>, Text)> = [
    ("Kitri is next, with 2 of Sun's 8 left.", [1], "1c1"),
    ("Sylvia is next, with 4 of Moon's 8 left.", [1, 2, 3], "2b6"),
    ("Giselle is next, with 1 of Sun's 8 left.", [1], "1f1"),
    ("Nikiya is next, with 2 of Moon's 8 left.", [2], "2e6"),
  ]
  for (headline, delays, entrance) in turns {
    expect (headline_of(tab), delays_in(tab)) == (headline, delays) and tab.is_disabled("Hint")
    make_entrances(tab, entrance)
  }

  expect headline_of(tab) == "Sun's cue. Choose a dancer." and tab.is_enabled("Hint")
  expect scores_of(tab) == ["0", "0", "24", "0", "0", "24"]
  expect tab.is_disabled("Watch the ballet")
  expect lines_of(tab) == [
    "Aurora 3 cues late Shadow a1 wait wait wait",
    "Clara 3 cues late Shadow d1 wait wait wait",
    "Kitri 1 cue late Shadow c1 wait",
    "Giselle 1 cue late Shadow f1 wait",
    "Odile 3 cues late Shadow c5 wait wait wait",
    "Myrtha 1 cue late Shadow f6 wait",
    "Sylvia 2 cues late Shadow b6 wait wait",
    "Nikiya 2 cues late Shadow e6 wait wait",
  ]
}

test "just the next dancer's squares are ringed, and those who have entered show" {
  set_time_limit(120s)
  tab = resume("3a13c5", opening: "cast")
  expect is_amber(tutu_on(tab, "a1")) and is_blue(tutu_on(tab, "c5"))
  expect tab.count(css(".target")) == 5 and tab.name_of(square("b1")) == "Enter on b1"
  (front, back) = (color_near(tab, "b1", right: 14.0), color_near(tab, "b6", right: 14.0))
  make_entrances(tab, "3d1")
  expect tab.count(css(".target")) == 11 and tab.name_of(square("b1")) == "b1"
  expect color_near(tab, "b1", right: 14.0).r < front.r - 20
  expect color_near(tab, "b6", right: 14.0).b > back.b + 20
}

test "the keyboard and a finger can make entrances, and no key gets round the rules" {
  set_time_limit(120s)
  tab = resume("3a13c5", opening: "cast")
  tab.resize(360, 800)
  tab.focus(square("c1"))
  for key in ["h", "3", "right", "enter"] { tab.press(key) }

  expect detail_of(tab).starts_with("Clara enters on d1, 3 cues late.")
  for target in ["1 cue late", square("c6")] { tab.tap(target) }

  tab.press("2")
  expect detail_of(tab).ends_with("Kitri will be 1 cue late. Choose a ringed square.")
  expect not tab.overflows_horizontally(css("html"))
  tab.tap(square("c1"))
  expect tab.texts(css(".sun h3"))[2] == "Kitri 1 cue late"
}

test "Undo goes back from the first cue into the casting, and forgets a chosen delay" {
  set_time_limit(120s)
  tab = resume(match_b, opening: "cast")
  for _ in 0..5 { tab.click("Undo") }

  expect headline_of(tab) == "Sun's cue. Choose a dancer."
  expect scores_of(tab) == ["0", "0", "24", "0", "0", "24"]
  tab.click("Undo")
  expect lines_of(tab)[7] == "Nikiya Yet to enter" and not is_blue(tutu_on(tab, "e6"))
  for _ in 0..2 { tab.click("Undo") }

  tab.click("3 cues late")
  tab.click("Undo")
  click_squares(tab, "e1")
  expect lines_of(tab)[2] == "Kitri 1 cue late Shadow e1 wait"
  expect_refusal(tab, "a6", "Choose Sylvia's delay first.")
}

test "a casting outlasts a reload, even with no entrance left, and is the same in every tab" {
  set_time_limit(120s)
  tab = resume("", opening: "cast")
  make_entrances(tab, "3a13c53d1")
  tab.reload()
  other = open_page()
  for it in [tab, other] {
    expect headline_of(it) == "Myrtha is next, with 5 of Moon's 8 left."
  }

  // A delay that was picked for one dancer mustn't pass to another.
  tab.click("2 cues late")
  for _ in 0..3 { other.click("Undo") }

  expect_refusal(tab, "a1", "Choose Aurora's delay first.")
  tab.reload()
  expect headline_of(tab) == "Aurora is next, with 8 of Sun's 8 left."
}

test "a saved match whose casting breaks a rule gives way to a new one" {
  set_time_limit(5m)
  notations = miscast + ["3a13c53d11f62c1", "c1c3"]
  tab = resume(notations[each(0..notations.size)], opening: "cast")
  expect headline_of(tab) == "Sun's cue. Choose a dancer." and tab.is_disabled("Undo")
  expect lines_of(tab)[0] == "Aurora 1 cue late Shadow c1 wait"
}

test "Surprise me keeps the entrances so far, and one Undo then takes off just Nikiya" {
  set_time_limit(120s)
  tab = resume("", opening: "cast")
  make_entrances(tab, "1a11c51b11d5")
  tab.click("Surprise me")
  cast = lines_of(tab)
  expect [cast[0], cast[1], cast[4], cast[5]] == [
    "Aurora 1 cue late Shadow a1 wait",
    "Clara 1 cue late Shadow b1 wait",
    "Odile 1 cue late Shadow c5 wait",
    "Myrtha 1 cue late Shadow d5 wait",
  ]

  expect tab.count(css(".line small", text: "3 cues late")) == 4
  expect headline_of(tab) == "Sun's cue. Choose a dancer." and not tab.is_visible("Surprise me")
  tab.click("Undo")
  expect lines_of(tab) == cast[..7] + ["Nikiya Yet to enter"] and tab.is_visible("Surprise me")
}

test "twenty surprises give at least fifteen different castings" {
  set_time_limit(5m)
  tab = resume("", opening: "cast")
  tab.resize(320, 800)
  var seen = Set<List<Text>>()
  for _ in 0..20 {
    tab.click("Surprise me")
    seen.add(lines_of(tab))
    tab.click("New match")
    tab.click("Raise the curtain")
  }

  expect seen.size >= 15
}
