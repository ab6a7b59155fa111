import test_tabs { TestColor, wait }
import ./helpers {
  brightness, click_squares, color_near, detail_of, headline_of, open_duet, square,
}

with test_tabs

const alarm = TestColor { r: 255, g: 72, b: 104, a: 255 }

test "a dancer in danger is pointed out, unless warnings are off" {
  tab = open_duet()
  click_squares(tab, "c1 c3 d6")
  tab.hover(square("d4"))
  expect detail_of(tab) == "Odile to d4. Sun could then catch Odile."
  click_squares(tab, "d4")
  wait(2s)
  expect detail_of(tab) == "Odile leaps to d4. Look after Aurora."
  expect color_near(tab, "c3", right: 32.0, up: 54.0) == alarm

  tab.click("Warnings")
  expect detail_of(tab) == "Odile leaps to d4."
  expect color_near(tab, "c3", right: 32.0, up: 54.0) != alarm
}

test "only a square that makes a catch has a star" {
  tab = open_duet()
  click_squares(tab, "c1 c3 d6 d4 c3")
  expect brightness(color_near(tab, "e5")) == 765 and brightness(color_near(tab, "c5")) < 600
}

test "a hint finds a free catch, and goes once a move is made" {
  tab = open_duet()
  click_squares(tab, "c1 c3 b6 b4")
  tab.click("Hint")
  wait(300ms)
  expect headline_of(tab) == "Try Aurora to a5."
  click_squares(tab, "a5")
  expect headline_of(tab) == "Moon's cue. Choose a dancer."
}
