// Steps and questions that the page tests share. Their named matches are in notations.tests.
import test_tabs { BoundingBox, BrowserTab, TestColor, css, open_blank_tab, wait }
import ./paint/layout { picture_width, place_of }
import ./spot { mark }

// These open the page, and set its window.

// Few frames make for quick tests.
pub fn open_page(address: Str = "/", browser: Str = "tab") -> BrowserTab {
  tab = open_blank_tab(browser: browser)
  tab.set_frame_rate(4)
  tab.visit(address)
  tab
}

pub fn open_duet() -> BrowserTab {
  tab = open_page()
  start_match(tab, "friend")
  tab
}

// Opens the page on a saved match. `page_dances` is "sun" or "moon", or none for two people.
// Without an opening, it's saved as it was before there was casting.
pub fn resume(
  notation: Str,
  page_dances: Str? = none,
  opening: Str? = none,
  level: Str = "understudy",
) -> BrowserTab {
  more = opening.map(it => `,"opening":"` + it + `"`) else ""
  opponent = page_dances.map(it => `{"level":"` + level + `","troupe":"` + it + `"}`) else "null"
  tab = open_blank_tab()
  tab.set_frame_rate(4)
  tab.store(
    :local,
    "match",
    `{"opponent":` + opponent + `,"notation":"` + notation + `"` + more + `}`,
  )
  tab.visit("/")
  tab
}

// Resizes the window, and returns its bounds.
pub fn use_window(tab: BrowserTab, width: Int, height: Int) -> BoundingBox {
  tab.resize(width, height)
  BoundingBox { x: 0.0, y: 0.0, width: F64(width), height: F64(height) }
}

// These do what a person would.

pub fn square(name: Str) -> Text { css("[data-mark={name}]") }

pub fn delay_button(delay: Int) -> Text { "{delay.with_noun("cue", "cues")} late" }

// Clicks each square of a list such as "c1 c3".
pub fn click_squares(tab: BrowserTab, names: Str) {
  for name in names.split(' ') { tab.click(square(name)) }
}

// Makes each move of a list such as "c1c3d6d4".
pub fn make_moves(tab: BrowserTab, moves: Str) {
  for name in moves.bytes.chunks(2) { tab.click(square(name.utf8_lossy())) }
}

// Makes each entrance of a list such as "3a13c5".
pub fn make_entrances(tab: BrowserTab, entrances: Str) {
  for entrance in entrances.bytes.chunks(3) {
    tab.click(delay_button(Int(entrance[0]) - '0'))
    tab.click(square(entrance[1..].utf8_lossy()))
  }
}

// `against` is a level's name, or "friend".
pub fn start_match(tab: BrowserTab, against: Str, side: Str? = none, opening: Str? = none) {
  tab.click("New match")
  tab.click(css("input[value={against}]"))
  if side is some(troupe) { tab.click(css("input[value={troupe}]")) }
  if opening is some(kind) { tab.click(css("input[value={kind}]")) }
  tab.click("Raise the curtain")
}

pub fn go_back(tab: BrowserTab) {
  tab.click("New match")
  tab.click("Back to the previous match")
}

pub fn rehearse(tab: BrowserTab, lesson: Str) {
  tab.click("Rehearsals")
  tab.click(css("[data-lesson={lesson}]"))
}

// These read the page's words.

pub fn headline_of(tab: BrowserTab) -> Text { tab.texts(css(".headline")).join("") }
pub fn detail_of(tab: BrowserTab) -> Text { tab.texts(css(".detail")).join("") }

pub fn players_of(tab: BrowserTab) -> List<Text> { tab.texts(css(".sheet h2")) }

// Sun's catches, roses and cues left, and then Moon's.
pub fn scores_of(tab: BrowserTab) -> List<Text> { tab.texts(css(".sheet dd")) }
pub fn cues_left_of(tab: BrowserTab) -> List<Text> { tab.texts(css("dl div:last-child dd")) }

// Each dancer's delay, shadow and queue, with Sun's first.
pub fn lines_of(tab: BrowserTab) -> List<Text> { tab.texts(css(".line")) }

// The players, the score and the queues.
pub fn sheets_of(tab: BrowserTab) -> List<Text> { tab.texts(css(".sheet h2, .sheet dd, .line")) }

// What New match says of the previous match, which is nothing if it offers none.
pub fn offer_in(tab: BrowserTab) -> List<Text> {
  tab.click("New match")
  offer = tab.texts(css(".previous small"))
  expect tab.is_visible("Back to the previous match") == not offer.is_empty()
  tab.click("Cancel")
  offer
}

// These look at its picture and its layout.

// The canvas's color at a mark, or so many units of the picture away from it.
pub fn color_near(tab: BrowserTab, name: Str, right: F64 = 0.0, up: F64 = 0.0) -> TestColor {
  wait(300ms)
  zoom = tab.bounding_box(css("canvas")).width / picture_width
  point = place_of(mark(name)).point()
  tab.color_at(css("canvas"), (point.x + right) * zoom, (point.y - up) * zoom)
}

pub fn tutu_on(tab: BrowserTab, name: Str) -> TestColor {
  color_near(tab, name, right: -13.0, up: 49.0)
}

pub fn is_amber(color: TestColor) -> Bool { color.r > 230 and color.r - color.b > 60 }
pub fn is_blue(color: TestColor) -> Bool { color.b > 230 and color.b > color.r }
pub fn brightness(color: TestColor) -> Int { color.r + color.g + color.b }

pub fn is_within(inner: BoundingBox, outer: BoundingBox) -> Bool {
  outer.x <= inner.x
    and inner.x + inner.width <= outer.x + outer.width
    and outer.y <= inner.y
    and inner.y + inner.height <= outer.y + outer.height
}
