import test_tabs { BrowserTab, TestColor, css, wait }
import ../helpers { brightness, color_near, detail_of, open_page, resume }
import ../notations { busy_match, match_a, match_c, quick_win }
import ../performance { entrances_of, improvise, performed }
import ../staging { stage }
import ./labels { labels_at, labels_in }
import ./layout { nearest_mark, picture_height, picture_width }

fn describe(arrow: Arrow) -> Text {
  "{nearest_mark(arrow.arc[0]).name()}-{nearest_mark(arrow.arc[24]).name()} in {arrow.cues}"
}

test "both troupes' pending steps have arrows, and the pauses count toward their numbers" {
  arrows = labels_in(stage("giselle d1 d3 d3 e4, myrtha e6 e6 c4, odile a6")).arrows
  shown = arrows.map(it => "{it.troupe.name} {describe(it)}")
  expect shown == ["sun d1-d3 in 1", "sun d3-e4 in 3", "moon e6-c4 in 2"]
}

test "during match C's first catch, the only arrow is Giselle's, from d3 to b5" {
  performance = performed(match_c)
  shown = labels_at(performance, each(2.4, 2.7, 2.99), :small).arrows.map(describe)
  expect shown == ["d3-b5 in 1"]
}

test "a step that's pending twice has two labels that can both be read" {
  arrows = labels_in(stage("giselle a6 b6 a6 b6")).arrows
  gap = arrows[0].label - arrows[2].label
  expect gap.x.abs() > 38.0 or gap.y.abs() > 22.0
}

// The head begins where the arc ends, and its tip is just over 12 further on.
fn along_head(arrow: Arrow, distance: F64) -> Point {
  heading = arrow.arc[24] - arrow.arc[23]
  arrow.arc[24] + heading * (distance / heading.length())
}

// What's pending is worked out from the moves here, and not from the trails.
test "in any match, each step has one arrow until its shadow takes it" (
  choices: List<u8>,
  cast_seed: u32,
) {
  performance = improvise(choices, cast_seed: each(none, some(cast_seed)))
  arrows = labels_in(performance.now()).arrows
  var pending = 0
  for turn, move in performance.moves {
    entrance =
      entrances_of(performance).first_where(it => it.role == move.role) else panic("she entered")
    cues = entrance.delay - (performance.moves.size - 1 - turn) / 2
    if cues < 1 or performance.now().dancer(move.role)?.is_on_stage != true { continue }
    pending += 1
    expect arrows.any(arrow => {
      (arrow.troupe, arrow.cues) == (move.role.troupe, cues)
        and nearest_mark(arrow.arc[0]) == performance.origin(turn)
        and nearest_mark(along_head(arrow, 12.0)) == move.to
    })
  }

  expect arrows.size == pending
}

fn is_in_picture(at: Point) -> Bool { 0.0 < at.x < picture_width and 0.0 < at.y < picture_height }

fn are_labels_apart(arrows: [Arrow]) -> Bool {
  every i, arrow in arrows {
    every earlier in arrows[..i] {
      (arrow.label.x - earlier.label.x).abs() > 38.0
        or (arrow.label.y - earlier.label.y).abs() > 22.0
    }
  }
}

test "in any match, the arrows stay in the picture and no label hides another" (choices: [u8; 48]) {
  set_time_limit(5m)
  for position in improvise(choices).positions {
    arrows = labels_in(position).arrows
    expect arrows.all(arrow => arrow.arc.all(is_in_picture) and is_in_picture(arrow.label))
    expect are_labels_apart(arrows)
  }
}

fn arrows_after(notation: Str, lettering: Lettering = :small) -> List<Arrow> {
  performance = performed(notation)
  labels_in(performance.now(), lettering: lettering).arrows
}

test "a label steps aside when its arrow is too crowded to hold it" {
  expect are_labels_apart(
    arrows_after(
      "d1e2e6f5b1d1d6d5e2d2d5d4c1c3d4f4c3a3c6b5d1d3f5f6d2f2f4e5d3c4b6c5c4c3e5d6e1e3d6c6e3d3c6e4d3d4"
    )
  )
}

fn color_at(tab: BrowserTab, zoom: F64, at: Point) -> TestColor {
  tab.color_at(css("canvas"), at.x * zoom, at.y * zoom)
}

fn is_color_of(troupe: Troupe, color: TestColor) -> Bool {
  paint = color_of(troupe)
  (color.r, color.g, color.b) == (paint.red, paint.green, paint.blue)
}

// Nikiya's last arrow ends right behind her.
test "both troupes' arrows and labels are painted, at either one's cue and against the page"
    with test_tabs {
  set_time_limit(5m)
  (more, page_dances) = each(("", none), ("c1c2", none), ("", some("moon")), ("c1c2", some("sun")))
  notation = "{busy_match}{more}"
  tab = resume(notation, page_dances: page_dances)

  // On this phone the canvas is a whole number of pixels high, so a sample can't slip off a dot.
  tab.resize(if page_dances is none { 1280 } else { 362 }, 800, pixel_ratio: 3.0)
  wait(300ms)
  zoom = tab.bounding_box(css("canvas")).width / picture_width
  lettering: Lettering = if page_dances is none { :small } else { :large }
  arrows = arrows_after(notation, lettering: lettering)
  expect arrows.count(it => it.troupe == :sun) == if more == "" { 3 } else { 2 }
  expect arrows.count(it => it.troupe == :moon) == 3

  // These are its first dot, its head, the dark of its label and the number on that.
  for arrow in arrows {
    expect is_color_of(arrow.troupe, color_at(tab, zoom, arrow.arc[0]))
    expect is_color_of(arrow.troupe, color_at(tab, zoom, along_head(arrow, 4.0)))
    expect brightness(color_at(tab, zoom, arrow.label + point(0.0, lettering.label.y - 3.0))) < 90
    expect List
      .filled_by(14, i => arrow.label + point(F64(i + 3) * lettering.label.x / 23.0, 0.0))
      .any(it => is_color_of(arrow.troupe, color_at(tab, zoom, it)))
  }
}

// Whether the ballet shows the squares, and how many of that position's arrows.
fn study(tab: BrowserTab, position: Position) -> (Bool, Int) {
  has_squares =
    brightness(color_near(tab, "a1")) > brightness(color_near(tab, "a1", right: -9.0)) + 40
  zoom = tab.bounding_box(css("canvas")).width / picture_width
  (
    has_squares,
    labels_in(position).arrows
      .count(it => is_color_of(it.troupe, color_at(tab, zoom, along_head(it, 4.0)))),
  )
}

test "a ballet shows the squares and the steps just while it's stopped with its curtain up"
    with test_tabs {
  set_time_limit(5m)
  positions = performed(match_a).positions
  tab = open_page("/?ballet={match_a}")
  expect study(tab, positions[0]) == (false, 0)

  // At a quarter of a second to a frame, the curtain has then risen past the front row.
  tab.click("Begin the ballet")
  wait(1s)
  tab.click("Pause")
  expect study(tab, positions[0]) == (false, 0)

  tab.type("Turn", "7")
  expect study(tab, positions[7]) == (true, 4)
  tab.click("Play")
  expect study(tab, positions[7]) == (false, 0)

  // Paused halfway, the move is shown landed, and leaves one step of Aurora's and two of Myrtha's.
  tab.click("Pause")
  expect detail_of(tab) == "Turn 8 of 10" and study(tab, positions[8]) == (true, 3)
  tab.click("Play")
  wait(5s)
  expect tab.is_visible("Intermission") and study(tab, positions[10]) == (true, 3)
}

test "a curtain call shows no squares and no arrows, though steps are still pending"
    with test_tabs {
  set_time_limit(120s)
  show = performed(quick_win)
  tab = open_page("/?ballet={quick_win}")
  tab.type("Turn", "6")
  expect study(tab, show.positions[6]) == (true, 2)
  tab.type("Turn", "7")
  expect labels_in(show.now()).arrows.size == 1 and study(tab, show.now()) == (false, 0)
}
