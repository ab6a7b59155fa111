import test_tabs { BoundingBox, BrowserTab, css, wait }
import ./helpers { click_squares, headline_of, is_within, lines_of, open_duet, open_page, resume }
import ./notations { busy_match, match_a }

with test_tabs

fn queue_of(tab: BrowserTab, dancer: Str) -> List<Text> {
  tab.texts(css("[data-dancer={dancer}] .shadow, [data-dancer={dancer}] .step"))
}

test "every pending step and pause of both troupes shows, in order" {
  tab = open_duet()
  expect tab.count(css(".step")) == 16
  click_squares(tab, "d1 d3 e6 c4 c1 c2 d6 d5 d3 e4")

  expect queue_of(tab, "giselle") == ["Shadow d1", "2 up to d3", "wait", "1 up and right to e4"]
  expect queue_of(tab, "aurora") == ["Shadow c2", "wait"]
  expect queue_of(tab, "myrtha") == ["Shadow e6", "2 down and left to c4", "wait"]
  expect queue_of(tab, "odile") == ["Shadow d6", "1 down to d5"]
  expect (tab.attribute(css("[data-dancer=myrtha] .arrow"), "style") else "").contains("-2.3")
}

test "each sheet has its own troupe's catches, roses and cues" {
  tab = open_duet()
  click_squares(tab, "c1 c3 b6 a6 b1 a1 d6 d4 c3 e5")
  expect tab.texts(css(".sun dd")) == ["1", "2", "21"]
  expect tab.texts(css(".moon dd")) == ["0", "1", "22"]
  expect tab.texts(css(".gone")) == ["Odile 1 cue late In the wings"]
}

const busy_lines: List<Text> = [
  "Aurora 1 cue late Shadow c1 wait",
  "Clara 2 cues late Shadow b1 1 up and left to a2 wait",
  "Kitri 2 cues late Shadow e1 wait wait",
  "Giselle 3 cues late Shadow d1 2 up to d3 wait 1 up and right to e4",
  "Odile 1 cue late Shadow d6 wait",
  "Myrtha 2 cues late Shadow e6 1 down and right to f5 wait",
  "Sylvia 2 cues late Shadow b6 wait wait",
  "Nikiya 3 cues late Shadow c6 2 down to c4 wait 1 down and left to b3",
]

// Each layout is tried at its narrowest and at its widest.
test "at any width, every pending step is on its sheet, large enough to read and not covered" {
  set_time_limit(5m)
  tab = resume(busy_match)
  tab.set_reduced_motion(true)
  width = each(320, 360, 544, 545, 992, 993, 1600)
  tab.resize(width, 1600)
  expect lines_of(tab) == busy_lines

  for troupe in ["sun", "moon"] {
    sheet = tab.bounding_box(css(".sheet.{troupe}"))
    expect is_within(sheet, BoundingBox { x: 0.0, y: 0.0, width: F64(width), height: 1600.0 })
    steps = tab.bounding_boxes(css(".{troupe} .step"))
    expect steps.size == 8
    expect steps.all(step => is_within(step, sheet) and step.width > 24.0 and step.height > 30.0)

    // Pointing fails if something else is in the way.
    for line, delay in [1, 2, 2, 3] {
      for step in 1..=delay {
        tab.point_at(
          css(".{troupe} .line:nth-child({line + 1}) .step:nth-child({step})"),
          12.0,
          15.0,
        )
      }
    }
  }
}

test "both troupes' queues show whichever the page dances, and while it thinks" {
  set_time_limit(120s)
  troupe = each("sun", "moon")
  tab = resume(busy_match, page_dances: troupe)
  tab.resize(each(360, 1280), 800)
  expect (headline_of(tab) == "The Understudy is thinking…") == (troupe == "sun")
  expect lines_of(tab) == busy_lines
}

test "both troupes' queues show on a phone at Moon's cue, with a dancer chosen" {
  tab = resume(busy_match)
  tab.resize(360, 800)
  click_squares(tab, "c1 c2 d6")
  expect headline_of(tab) == "Where should Odile go?"
  expect lines_of(tab)[4..] == busy_lines[4..]
  expect lines_of(tab)[..4] == [
    "Aurora 1 cue late Shadow c1 1 up to c2",
    "Clara 2 cues late Shadow a2 wait wait",
    "Kitri 2 cues late Shadow e1 wait wait",
    "Giselle 3 cues late Shadow d3 wait 1 up and right to e4 wait",
  ]
}

test "a ballet shows both troupes' queues as they were at its turn" {
  tab = open_page("/?ballet={busy_match}c1c2d6d5")
  tab.type("Turn", "6")
  expect lines_of(tab) == busy_lines
}

// The space between two boxes, across or down, which is negative if they overlap.
fn gap_between(one: BoundingBox, other: BoundingBox) -> F64 {
  across = max(one.x - other.x - other.width, other.x - one.x - one.width)
  down = max(one.y - other.y - other.height, other.y - one.y - one.height)
  max(across, down)
}

test "at 320 pixels, a sheet's three score labels are apart and its steps are still on it" {
  set_time_limit(120s)
  tab = resume(match_a)
  tab.set_reduced_motion(true)
  tab.resize(320, 1000)
  for troupe in ["sun", "moon"] {
    expect tab.texts(css(".{troupe} dt")) == ["Catches", "Roses", "Cues left"]
    labels = tab.bounding_boxes(css(".{troupe} dt"))
    expect gap_between(labels[0], labels[1]) >= 8.0 and gap_between(labels[1], labels[2]) >= 8.0
    sheet = tab.bounding_box(css(".sheet.{troupe}"))
    steps = tab.bounding_boxes(css(".{troupe} .step"))
    expect steps.size == 8 and steps.all(step => is_within(step, sheet))
  }
}

// More than twice a space between words has to part one label from the next.
test "at any width, a sheet's labels are apart, on the sheet, and each over its own number" {
  set_time_limit(5m)
  tab = resume(match_a, page_dances: "moon")
  tab.set_reduced_motion(true)
  for width in [280, 300, 320, 340, 360, 375, 390, 412, 544, 545, 992, 993, 1600] {
    tab.resize(width, 400)
    for troupe in ["sun", "moon"] {
      sheet = tab.bounding_box(css(".sheet.{troupe}"))
      labels = tab.bounding_boxes(css(".{troupe} dt"))
      numbers = tab.bounding_boxes(css(".{troupe} dd"))
      expect (width, tab.overflows_horizontally(css(".{troupe} dl"))) == (width, false)
      for i, label in labels {
        expect (width, labels[..i].all(it => gap_between(it, label) >= 8.0)) == (width, true)
        expect is_within(label, sheet) and (numbers[i].x, numbers[i].y) == (label.x, numbers[0].y)
      }
    }
  }
}
