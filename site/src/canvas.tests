import test_tabs { BrowserTab, css, wait }
import ./helpers { is_amber, open_page, tutu_on }

with test_tabs

test "the whole stage shows when it's exactly as wide as a new canvas" {
  tab = open_page()
  tab.resize(313, 700)
  tab.reload()
  expect tab.bounding_box(css("canvas")).width.round() == 300.0
  expect is_amber(tutu_on(tab, "c1"))
}

fn has_pixel_for_pixel(tab: BrowserTab, canvas: Str) -> Bool {
  box = tab.bounding_box(css(canvas))
  every (side, length) in [("width", box.width), ("height", box.height)] {
    pixels = tab.attribute(css(canvas), side)?.to_float() else 0.0
    (pixels - length).abs() <= 1.0
  }
}

// The stage's canvas is resized, and the one in the rules is made anew each time.
test "both canvases fit their boxes at every width of a phone" {
  set_time_limit(5m)
  tab = open_page()
  for width in 320..=430 {
    tab.resize(width, 400)
    tab.press("?")
    wait(300ms)
    for canvas in [".stage canvas", ".help canvas"] {
      expect (width, canvas, has_pixel_for_pixel(tab, canvas)) == (width, canvas, true)
    }

    tab.press("escape")
  }
}
