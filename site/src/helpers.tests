// Steps and questions that the page tests share.
import test_tabs { BoundingBox, BrowserTab, TestColor, css, open_blank_tab, wait }
import ./paint/layout { picture_width, place_of }
import ./spot { mark }

// Few frames make for quick tests.
pub fn open_page(address: Str = "/", browser: Str = "tab") -> BrowserTab {
  tab = open_blank_tab(browser: browser)
  tab.set_frame_rate(4)
  tab.visit(address)
  tab
}

pub fn square(name: Str) -> Text { css("[data-mark={name}]") }

// Clicks each square of a list such as "c1 c3".
pub fn click_squares(tab: BrowserTab, names: Str) {
  for name in names.split(' ') { tab.click(square(name)) }
}

pub fn headline_of(tab: BrowserTab) -> Text { tab.texts(css(".headline")).join("") }
pub fn detail_of(tab: BrowserTab) -> Text { tab.texts(css(".detail")).join("") }

// The canvas's color at a mark, or so many units of the picture away from it.
pub fn color_near(tab: BrowserTab, name: Str, right: F64 = 0.0, up: F64 = 0.0) -> TestColor {
  wait(300ms)
  zoom = tab.bounding_box(css("canvas")).width / picture_width
  point = place_of(mark(name)).point()
  tab.color_at(css("canvas"), (point.x + right) * zoom, (point.y - up) * zoom)
}

pub fn tutu_on(tab: BrowserTab, name: Str) -> TestColor {
  color_near(tab, name, right: -13.0, up: 49.0)
}

pub fn is_amber(color: TestColor) -> Bool { color.r > 230 and color.r - color.b > 60 }
pub fn is_blue(color: TestColor) -> Bool { color.b > 230 and color.b > color.r }
pub fn brightness(color: TestColor) -> Int { color.r + color.g + color.b }

pub fn is_within(inner: BoundingBox, outer: BoundingBox) -> Bool {
  outer.x <= inner.x
    and inner.x + inner.width <= outer.x + outer.width
    and outer.y <= inner.y
    and inner.y + inner.height <= outer.y + outer.height
}

// Resizes the window, and returns its bounds.
pub fn use_window(tab: BrowserTab, width: Int, height: Int) -> BoundingBox {
  tab.resize(width, height)
  BoundingBox { x: 0.0, y: 0.0, width: F64(width), height: F64(height) }
}

// `against` is a level's name, or "friend".
pub fn start_match(tab: BrowserTab, against: Str, side: Str? = none, opening: Str? = none) {
  tab.click("New match")
  tab.click(css("input[value={against}]"))
  if side is some(troupe) { tab.click(css("input[value={troupe}]")) }
  if opening is some(kind) { tab.click(css("input[value={kind}]")) }
  tab.click("Raise the curtain")
}

// What New match says of the previous match, which is nothing if it offers none.
pub fn offer_in(tab: BrowserTab) -> List<Text> {
  tab.click("New match")
  offer = tab.texts(css(".previous small"))
  expect tab.is_visible("Back to the previous match") == not offer.is_empty()
  tab.click("Cancel")
  offer
}

pub fn go_back(tab: BrowserTab) {
  tab.click("New match")
  tab.click("Back to the previous match")
}

pub fn players_of(tab: BrowserTab) -> List<Text> { tab.texts(css(".sheet h2")) }

// Sun's catches, roses and cues left, and then Moon's.
pub fn scores_of(tab: BrowserTab) -> List<Text> { tab.texts(css(".sheet dd")) }
pub fn cues_left_of(tab: BrowserTab) -> List<Text> { tab.texts(css("dl div:last-child dd")) }

// Each dancer's delay, shadow and queue, with Sun's first.
pub fn lines_of(tab: BrowserTab) -> List<Text> { tab.texts(css(".line")) }

// The players, the score and the queues.
pub fn sheets_of(tab: BrowserTab) -> List<Text> { tab.texts(css(".sheet h2, .sheet dd, .line")) }

pub fn rehearse(tab: BrowserTab, lesson: Str) {
  tab.click("Rehearsals")
  tab.click(css("[data-lesson={lesson}]"))
}

pub fn open_duet() -> BrowserTab {
  tab = open_page()
  start_match(tab, "friend")
  tab
}

// Aurora catches Odile, Myrtha and Nikiya, with one leap each. Each troupe earns a rose.
pub const quick_win = "c1 c3 d6 d4 c3 e5 e6 d5 e5 c5 c6 b5 c5 a5"

// Each troupe then has three steps pending, with pauses among them, and it's Sun's cue.
pub const busy_match = "d1d3c6c4b1a2e6f5d3e4c4b3"

// Opens the page on a saved match. `page_dances` is "sun" or "moon", or none for two people.
// Without an opening, it's saved as it was before there was casting.
pub fn resume(
  notation: Str,
  page_dances: Str? = none,
  opening: Str? = none,
  level: Str = "understudy",
) -> BrowserTab {
  more = opening.map(it => `,"opening":"` + it + `"`) else ""
  opponent = page_dances.map(it => `{"level":"` + level + `","troupe":"` + it + `"}`) else "null"
  tab = open_blank_tab()
  tab.set_frame_rate(4)
  tab.store(
    :local,
    "match",
    `{"opponent":` + opponent + `,"notation":"` + notation + `"` + more + `}`,
  )
  tab.visit("/")
  tab
}

// Ten turns, after which it's Sun's cue, with roses 9 to 5 and a crowd in the middle.
pub const match_a = "b1d3c6c4e1c3b6b5c1d2e6e5d2f4e5c5f4e3c5a5"

// Aurora 3 on a1, Odile 3 on c5, Clara 3 on d1, Myrtha 1 on f6, Kitri 1 on c1, Sylvia 2 on b6,
// Giselle 1 on f1 and Nikiya 2 on e6.
pub const casting_b = "3a13c53d11f61c12b61f12e6"

// Aurora's last move catches Odile on d4, and it's then Moon's cue.
pub const match_b = "{casting_b}a1a3c5d4a3c5f6f4c5e5"

// Aurora 3 on a1, Odile 2 on b6, Clara 3 on d1, Myrtha 1 on f6, Kitri 1 on c1, Sylvia 3 on c6,
// Giselle 1 on f1 and Nikiya 2 on e6.
pub const casting_c = "3a12b63d11f61c13c61f12e6"

// Sun wins by three catches to none.
pub const match_c = "{casting_c}f1d3e6c4d3b5c6c5b5d5f6e5d5f5"

// Casting C, once the troupes have changed places.
pub const returned_c = "2e13f61a13c63d11d62b11a6"

// Makes each entrance of a list such as "3a13c5".
pub fn make_entrances(tab: BrowserTab, entrances: Str) {
  for entrance in entrances.bytes.chunks(3) {
    tab.click(delay_button(Int(entrance[0]) - '0'))
    tab.click(square(entrance[1..].utf8_lossy()))
  }
}

pub fn delay_button(delay: Int) -> Text { "{delay.with_noun("cue", "cues")} late" }
