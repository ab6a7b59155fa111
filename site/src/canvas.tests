import test_tabs { css }
import ./helpers { is_amber, open_page, tutu_on }

with test_tabs

test "the whole stage shows when it's exactly as wide as a new canvas" {
  tab = open_page()
  tab.resize(313, 700)
  tab.reload()
  expect tab.bounding_box(css("canvas")).width.round() == 300.0
  expect is_amber(tutu_on(tab, "c1"))
}
