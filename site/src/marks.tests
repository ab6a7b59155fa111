import test_tabs { css, wait }
import ./helpers {
  brightness, click_squares, color_near, detail_of, headline_of, is_amber, is_blue, open_duet,
  resume, scores_of, square, tutu_on,
}
import ./paint/layout { floor_point, picture_width }

with test_tabs

test "a dancer leaves her shadow behind, and it follows two cues later" {
  tab = open_duet()
  click_squares(tab, "b1 b3")
  wait(2s)
  expect detail_of(tab) == "Clara leaps to b3."
  expect is_amber(tutu_on(tab, "b3")) and not is_amber(tutu_on(tab, "b1"))
  expect is_amber(color_near(tab, "b2"))
  expect brightness(color_near(tab, "b1", right: 29.0, up: 35.0)) < 90

  click_squares(tab, "e6 f6 e1 f1")
  expect tab.name_of(square("b1")) == "b1, Clara's shadow"
  expect tab.name_of(square("b2")) == "b2, Clara's ribbon"

  click_squares(tab, "f6 e6 f1 e1")
  wait(2s)
  expect tab.name_of(square("b1")) == "b1" and not is_amber(color_near(tab, "b2"))
  expect brightness(color_near(tab, "b1", right: 29.0, up: 35.0)) > 150
}

test "a rival who is caught leaves the stage" {
  tab = open_duet()
  click_squares(tab, "c1 c3 d6 d4 c3")
  expect is_blue(tutu_on(tab, "d4"))
  click_squares(tab, "e5")
  expect detail_of(tab) == "Aurora leaps to e5. Aurora and her shadow catch Odile!"
  wait(3s)
  expect not is_blue(tutu_on(tab, "d4"))
}

test "two ribbons can each catch a rival at one cue, and both dancers are credited" {
  set_time_limit(120s)
  tab = resume("b1d3b6b4c1c3b4d2d3b5")
  click_squares(tab, "c6 a4")
  expect detail_of(tab)
    == "Nikiya leaps to a4. Sylvia and Nikiya and their shadows catch Aurora and Clara!"
  expect scores_of(tab) == ["0", "4", "21", "2", "0", "21"]
}

test "Undo brings back a dancer who was caught, with the queues and the score as they were" {
  tab = open_duet()
  click_squares(tab, "c1 c3 d6 d4")
  before = tab.screen()
  click_squares(tab, "c3 e5")
  expect tab.is_visible("In the wings")
  tab.click("Undo")
  expect tab.screen() == before
}

test "each mistake is explained, and costs no turn" {
  tab = open_duet()
  click_squares(tab, "d6")
  expect detail_of(tab) == "Choose one of Sun's dancers first."
  click_squares(tab, "c1 c4")
  expect detail_of(tab) == "Aurora moves one or two squares, along a row, a column or a diagonal."
  click_squares(tab, "c3 c6 c4 c3 c4")
  expect detail_of(tab) == "You can't land on Nikiya. Get her between a dancer and her shadow."
  click_squares(tab, "c5")
  expect detail_of(tab) == "Nikiya's ribbon is there. You may leap it, but not land on it."
  expect headline_of(tab) == "Where should Aurora go?"
  tab.hover(square("c2"))
  expect detail_of(tab) == "Aurora to c2."
}

test "a chosen dancer's squares are ringed, until she's chosen again" {
  tab = open_duet()
  bare = color_near(tab, "b3", right: 14.0)
  click_squares(tab, "b1")

  // They are a1, a2, b2, b3, c2 and d3.
  expect tab.count(css(".target")) == 6
  expect color_near(tab, "b3", right: 14.0).r > bare.r + 20
  click_squares(tab, "b1")
  expect tab.count(css(".target")) == 0 and color_near(tab, "b3", right: 14.0) == bare
}

test "the keyboard can make a move" {
  tab = open_duet()
  tab.press_in(square("c1"), "enter")
  for key in ["down", "up", "right", "enter"] { tab.press(key) }

  expect detail_of(tab) == "Aurora twirls to d2."
}

test "a dancer can be dragged, but a drag that leaves the stage is dropped" {
  tab = open_duet()
  tab.hover(square("c1"))
  tab.pointer_down()
  tab.point_at(css("h1"), 5.0, 5.0)
  tab.point_at(square("c3"), 30.0, 30.0)
  tab.pointer_up()
  expect tab.name_of(square("c1")) == "c1, Aurora of Sun"

  tab.drag(square("b1"), square("b3"))
  expect detail_of(tab) == "Clara leaps to b3."
}

test "a dancer can be dragged along a diagonal, over the corner where four squares meet" {
  set_time_limit(120s)
  tab = open_duet()
  box = tab.bounding_box(square("c1"))
  tab.hover(square("c1"))
  tab.pointer_down()
  tab.point_at(square("c1"), box.width, 0.0)
  tab.hover(square("d2"))
  tab.pointer_up()
  expect detail_of(tab) == "Aurora twirls to d2."
}

// The route takes in every square's middle, and every edge and corner between squares.
test "a drag may take any route over the floor" {
  set_time_limit(5m)
  tab = open_duet()
  tab.resize(each(400, 1280), 800)
  zoom = tab.bounding_box(css("canvas")).width / picture_width
  tab.hover(square("c1"))
  tab.pointer_down()
  for row in 0..=10 {
    for column in 0..=10 {
      at = floor_point(F64(column) / 2.0, F64(row) / 2.0) * zoom
      tab.point_at(css("canvas"), at.x, at.y)
    }
  }

  tab.hover(square("c3"))
  tab.pointer_up()
  expect detail_of(tab) == "Aurora leaps to c3."
}

test "aiming at a square previews the move, and making it draws the pending step" {
  tab = open_duet()
  click_squares(tab, "b1")
  bare = brightness(tutu_on(tab, "b3"))
  tab.hover(square("b3"))
  expect brightness(tutu_on(tab, "b3")) > bare + 100

  // The arrow's head is on b3 itself, since her tag would hide it if it stopped short.
  expect not is_amber(color_near(tab, "b3", right: 4.0, up: -3.0))
  click_squares(tab, "b3")
  wait(2s)
  expect is_amber(color_near(tab, "b3", right: 4.0, up: -3.0))
}
