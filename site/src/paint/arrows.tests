import ../spot { all_spots }
import ../staging { stage }

fn nearest_mark(to: Point) -> Text {
  all_spots.min_by(spot => (place_of(spot).point() - to).length())?.name() else ""
}

test "both troupes' pending steps have arrows, and the pauses count toward their numbers" {
  arrows = arrows_in(stage("giselle d1 d3 d3 e4, myrtha e6 e6 c4, odile a6"))
  shown = arrows.map(
    it => "{it.troupe.name} {nearest_mark(it.arc[0])}-{nearest_mark(it.arc[12])} in {it.cues}"
  )
  expect shown == ["sun d1-d3 in 1", "sun d3-e4 in 3", "moon e6-c4 in 2"]
}

test "a step that's pending twice has two labels that can both be read" {
  arrows = arrows_in(stage("giselle a6 b6 a6 b6"))
  gap = arrows[0].label - arrows[2].label
  expect gap.x.abs() > 38.0 or gap.y.abs() > 22.0
}
