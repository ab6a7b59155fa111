// The match that a new one has replaced, and going back to it.
import random
import test_tabs { BrowserTab, becomes_true, css, wait }
import ./helpers {
  click_squares, detail_of, go_back, headline_of, make_entrances, offer_in, open_page, players_of,
  rehearse, resume, scores_of, sheets_of, start_match,
}
import ./notations { match_a, quick_win }
import ./spot { all_spots }

with test_tabs

test "the previous match outlasts a reload, and matches in which no person moved" {
  set_time_limit(5m)
  tab = resume(match_a)
  before = sheets_of(tab)
  expect offer_in(tab) == []
  start_match(tab, "soloist", side: "moon")
  wait(2s)
  expect headline_of(tab) == "Your cue, Moon. Choose a dancer."
  start_match(tab, "prima", side: "sun")
  tab.reload()
  expect offer_in(tab) == ["Two friends, with 10 turns played."]

  go_back(tab)
  expect sheets_of(tab) == before and players_of(tab) == ["Sun", "Moon"]
  expect scores_of(tab) == ["0", "9", "19", "0", "5", "19"]
  expect offer_in(tab) == []
}

test "going back swaps the two matches, in every tab" {
  set_time_limit(5m)
  tab = resume(match_a)
  other = open_page()
  first = sheets_of(tab)
  start_match(tab, "friend")
  click_squares(tab, "c1 c3")
  second = sheets_of(tab)
  go_back(tab)
  expect sheets_of(tab) == first and sheets_of(other) == first
  expect offer_in(other) == ["Two friends, with 1 turn played."]
  go_back(other)
  expect sheets_of(tab) == second and sheets_of(other) == second
  expect detail_of(tab) == "Aurora leaps to c3."
}

test "a finished match becomes the previous one, with its level and sides" {
  set_time_limit(5m)
  (page_dances, button, side) =
    each(("moon", "Face the Soloist", "Sun"), ("sun", "Dance again", "Moon"))
  tab = resume(quick_win, page_dances: page_dances)
  before = sheets_of(tab)
  tab.click(button)
  expect offer_in(tab) == ["You as {side} against the Understudy, with 7 turns played."]
  go_back(tab)
  wait(2s)
  expect sheets_of(tab) == before and headline_of(tab) == "Sun wins by 3 catches to 0."
}

test "a half-made casting is kept as the previous match, but not one that only the page began" {
  set_time_limit(5m)
  tab = open_page()
  start_match(tab, "friend", opening: "cast")
  make_entrances(tab, "3a13c53d1")
  before = sheets_of(tab)
  start_match(tab, "soloist", side: "moon")
  wait(1s)
  expect headline_of(tab) == "Odile is next, with 8 of Moon's 8 left."
  start_match(tab, "friend", opening: "classic")
  expect tab.texts(css("[data-dancer=aurora]")) == ["Aurora 1 cue late Shadow c1 wait"]
  tab.reload()
  expect offer_in(tab) == ["Two friends, in a cast match, with 3 of 8 entrances made."]
  go_back(tab)
  expect sheets_of(tab) == before and headline_of(tab) == "Myrtha is next, with 5 of Moon's 8 left."
}

test "a previous match that can't be read isn't offered, and the current one is unharmed" {
  set_time_limit(5m)
  tab = resume(match_a)
  before = sheets_of(tab)
  unknown_level = `{"opponent":{"level":"diva","troupe":"sun"},"notation":"c1c3d6d4"}`
  miscast = `{"notation":"3a13c53a1","opening":"cast"}`
  for text in [`{"notation":"c1`, `{"notation":"c1c6"}`, unknown_level, miscast, "7"] {
    tab.store(:local, "previous", text)
    tab.reload()
    expect offer_in(tab) == [] and sheets_of(tab) == before
  }

  start_match(tab, "friend")
  go_back(tab)
  expect sheets_of(tab) == before
}

test "a current match that can't be read keeps its opponent, and leaves the previous one alone" {
  set_time_limit(120s)
  tab = resume("c1c6", page_dances: "moon", level: "principal")
  tab.store(:local, "previous", `{"notation":"` + match_a + `"}`)
  tab.reload()
  expect players_of(tab) == ["Sun You", "Moon The Principal"]
  expect headline_of(tab) == "Your cue, Sun. Choose a dancer." and tab.is_disabled("Undo")
  expect offer_in(tab) == ["Two friends, with 10 turns played."]
  go_back(tab)
  expect players_of(tab) == ["Sun", "Moon"]
  expect scores_of(tab) == ["0", "9", "19", "0", "5", "19"] and offer_in(tab) == []
}

test "a browser with no room for the previous match doesn't lose it" {
  set_time_limit(5m)
  tab = resume(match_a)
  before = sheets_of(tab)
  tab.set_storage_full(true)
  start_match(tab, "friend")
  click_squares(tab, "c1 c3")
  expect detail_of(tab) == "Aurora leaps to c3."
  match each(0..3) {
    0 => go_back(tab)

    // The new match couldn't be saved, so the old one is still the current one.
    1 => tab.reload()
    else => {
      tab.set_storage_full(false)
      click_squares(tab, "d6 d5")
      tab.reload()
      expect detail_of(tab) == "Odile twirls to d5."
      go_back(tab)
    }
  }

  expect sheets_of(tab) == before
}

// This model knows a match only by what its sheets show, and counts a person's moves.
data Remembered { sheets: List<Text>, own_moves: Int }

type Deed = play | undo | start | start_against_page | go_back
type Scene = game | reloaded | rehearsal | ballet

// Moves the first dancer who can, to her first square.
fn play_any_move(tab: BrowserTab) {
  for name in ["b1", "c1", "d1", "e1", "b6", "c6", "d6", "e6"] {
    if tab.count(css(".own[data-mark={name}]")) == 0 { continue }
    click_squares(tab, name)
    to = all_spots.first_where(it => tab.count(css(".target[data-mark={it.name()}]")) == 1)
    click_squares(tab, to?.name() else panic("she can't move"))
    return
  }

  panic("nobody is left at her entrance")
}

test "whatever is done in two tabs, the match that was left can be brought back as it was" {
  set_time_limit(10m)
  tabs = [resume("c1c2"), open_page()]
  for tab in tabs { tab.resize(320, 800) }

  var rng = random.new(each(0..2))
  var deeds = Deed.all.flat_map(it => [it, it]) + [:play, :play, :play, :go_back]
  rng.shuffle(edit deeds)
  var own_moves = 1
  var previous: Remembered? = none
  for i, deed in deeds {
    (tab, other) = (tabs[i % 2], tabs[1 - i % 2])
    if (deed == :undo and own_moves == 0) or (deed == :go_back and previous is none) { continue }
    left = if own_moves > 0 { some(Remembered { sheets: sheets_of(tab), own_moves }) } else { none }
    if deed is :start | :start_against_page | :go_back {
      match Scene.all[rng.below(Scene.all.size)] {
        :game => {}
        :reloaded => tab.reload()
        :rehearsal => {
          rehearse(tab, "leap")
          click_squares(tab, "c2 c3")
        }
        :ballet => tab.visit("/?ballet=c1c3")
      }
    }

    match deed {
      :play => {
        play_any_move(tab)
        own_moves += 1
      }
      :undo => {
        tab.click("Undo")
        own_moves -= 1
      }
      :start | :start_against_page => {
        if deed == :start {
          start_match(tab, "friend")
        } else {
          start_match(tab, "soloist", side: "moon")
        }

        if left is not none { previous = left }
        own_moves = 0
      }
      :go_back => {
        wanted = copy previous else panic("there is one")
        go_back(tab)
        expect sheets_of(tab) == wanted.sheets
        (previous, own_moves) = (left, wanted.own_moves)
      }
    }

    expect becomes_true(5s, () => not headline_of(tab).ends_with("thinking…"))
    wait(500ms)
    expect sheets_of(other) == sheets_of(tab) and tab.is_disabled("Undo") == (own_moves == 0)
    expect offer_in(other).is_empty() == (previous is none)
  }
}
