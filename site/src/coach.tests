import test_tabs { TestColor, wait }
import ./helpers {
  brightness, click_squares, color_near, detail_of, headline_of, open_duet, resume, square,
}
import ./notations { casting_b }

with test_tabs

const alarm = TestColor { r: 255, g: 72, b: 104, a: 255 }

test "a dancer in danger is pointed out, unless warnings are off" {
  tab = open_duet()
  click_squares(tab, "c1 c3 d6")
  tab.hover(square("d4"))
  expect detail_of(tab) == "Odile to d4. Sun could then catch Odile."
  click_squares(tab, "d4")
  wait(2s)
  expect detail_of(tab) == "Odile leaps to d4. Look after Aurora."
  expect color_near(tab, "c3", right: 32.0, up: 54.0) == alarm

  tab.click("Warnings")
  expect detail_of(tab) == "Odile leaps to d4."
  expect color_near(tab, "c3", right: 32.0, up: 54.0) != alarm
}

test "with warnings off, a preview names no risk but still names a catch" {
  set_time_limit(120s)
  tab = open_duet()
  tab.click("Warnings")
  click_squares(tab, "c1 c3 d6")
  tab.hover(square("d4"))
  expect detail_of(tab) == "Odile to d4."
  click_squares(tab, "d4 c3")
  tab.hover(square("e5"))
  expect detail_of(tab) == "Aurora to e5 catches Odile."
}

test "only a square that makes a catch has a star" {
  tab = open_duet()
  click_squares(tab, "c1 c3 d6 d4 c3")
  expect brightness(color_near(tab, "e5")) == 765 and brightness(color_near(tab, "c5")) < 600
}

test "a hint finds a free catch, and goes once a move is made" {
  tab = open_duet()
  click_squares(tab, "c1 c3 b6 b4")
  tab.click("Hint")
  wait(300ms)
  expect headline_of(tab) == "Try Aurora to a5."
  click_squares(tab, "a5")
  expect headline_of(tab) == "Moon's cue. Choose a dancer."
}

// Aurora is on c5 and Odile on d4. At Sun's next cue, Aurora's shadow is still on a1 if she's 3
// cues late, and comes to c5 if she's 1.
fn four_turns_of_b(delay: Int) -> Text {
  casting_b.replace("3a1", "{delay}a1").replace("1c1", "{4 - delay}c1") + "a1a3c5d4a3c5f6f4"
}

test "warnings and previews go by the delay that was cast" {
  set_time_limit(120s)
  (delay, catch_words, risk_words) =
    each((3, " catches Odile.", " Sun could then catch Odile."), (1, ".", ""))
  tab = resume(four_turns_of_b(delay), opening: "cast")
  click_squares(tab, "c5")
  tab.hover(square("e5"))
  expect detail_of(tab).starts_with("Aurora to e5{catch_words}")
  tab.click("Undo")
  click_squares(tab, "d4")
  tab.hover(square("c3"))
  expect detail_of(tab) == "Odile to c3.{risk_words}"
}

test "the hint and the opponent go by the delay that was cast" {
  set_time_limit(120s)
  (delay, to) = each((3, "e5"), (1, "e3"))
  tab = resume(four_turns_of_b(delay), opening: "cast")
  tab.click("Hint")
  wait(300ms)
  expect headline_of(tab) == "Try Aurora to {to}."
  tab.close()

  against_page = resume(four_turns_of_b(delay), page_dances: "sun", opening: "cast")
  wait(1s)
  expect detail_of(against_page)
    .starts_with("Aurora leaps to {to}. Aurora and her shadow catch Odile!")
}
