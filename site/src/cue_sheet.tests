import test_tabs { BrowserTab, css }
import ./helpers { click_squares, open_duet }

with test_tabs

fn queue_of(tab: BrowserTab, dancer: Str) -> List<Text> {
  tab.texts(css("[data-dancer={dancer}] .shadow, [data-dancer={dancer}] .step"))
}

test "every pending step and pause of both troupes shows, in order" {
  tab = open_duet()
  expect tab.count(css(".step")) == 16
  click_squares(tab, "d1 d3 e6 c4 c1 c2 d6 d5 d3 e4")

  expect queue_of(tab, "giselle") == ["Shadow d1", "2 up to d3", "wait", "1 up and right to e4"]
  expect queue_of(tab, "aurora") == ["Shadow c2", "wait"]
  expect queue_of(tab, "myrtha") == ["Shadow e6", "2 down and left to c4", "wait"]
  expect queue_of(tab, "odile") == ["Shadow d6", "1 down to d5"]
  expect (tab.attribute(css("[data-dancer=myrtha] .arrow"), "style") else "").contains("-2.3")
}

test "each sheet has its own troupe's catches, roses and cues" {
  tab = open_duet()
  click_squares(tab, "c1 c3 b6 a6 b1 a1 d6 d4 c3 e5")
  expect tab.texts(css(".sun dd")) == ["1", "2", "21"]
  expect tab.texts(css(".moon dd")) == ["0", "1", "22"]
  expect tab.texts(css(".gone")) == ["Odile 1 cue late In the wings"]
}
