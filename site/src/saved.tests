import random
import test_tabs { BrowserTab, css, wait }
import ./helpers {
  click_squares, detail_of, go_back, headline_of, lines_of, open_duet, open_page, rehearse, resume,
}
import ./notations { busy_match }
import ./performance { Performance, performed }

with test_tabs

test "a reload brings back the match, its queues and the settings" {
  tab = open_duet()
  click_squares(tab, "d1 d3 e6 c4")
  tab.click("Warnings")
  tab.click("Mute")
  before = tab.screen()
  tab.reload()
  expect tab.screen() == before
  expect tab.is_visible("Unmute") and not tab.is_checked("Warnings")
}

test "the page still answers a move that was made just before a reload" {
  tab = open_page()
  click_squares(tab, "b1 a1")
  tab.reload()
  wait(1s)
  expect tab.texts(css(".moon dd")) == ["0", "1", "23"]
}

test "a saved match that breaks the rules gives way to a new one" {
  tab = open_page()
  tab.store(:local, "match", `{"notation":"c1c6"}`)
  tab.reload()
  expect headline_of(tab) == "Sun's cue. Choose a dancer." and tab.is_disabled("Undo")
}

test "Undo in a tab that was left open takes back one move, and not what another tab has played" {
  set_time_limit(120s)
  older = open_duet()
  click_squares(older, "c1 c3")
  newer = open_page()
  click_squares(newer, "e6 f6 b1 a1 f6 e6")
  newer.close()
  older.click("Undo")
  older.reload()
  expect detail_of(older) == "Clara twirls to a1."
}

test "coming back to a tab that owed an answer doesn't wipe out what another tab has played" {
  set_time_limit(120s)
  older = open_page()
  click_squares(older, "b1 a1")
  older.hide()
  newer = open_page()
  wait(2s)
  click_squares(newer, "e1 f1")
  wait(3s)
  played = lines_of(newer)
  newer.close()
  older.show()
  wait(3s)
  older.reload()
  expect lines_of(older) == played
}

// "Meanwhile" is while a move is made in the other tab.
type Deed = play | undo | rehearse_meanwhile | watch_meanwhile | reload

// Makes one of the allowed moves, both in the tab and in the model.
fn play_in(tab: BrowserTab, edit model: Performance, choice: Int) {
  moves = model.now().moves()
  expect model.play(moves[choice % moves.size])
  turn = model.moves.size - 1
  click_squares(tab, "{model.origin(turn).name()} {model.moves[turn].to.name()}")
}

test "two tabs play one match, and no move is lost between them" {
  set_time_limit(5m)
  var model = performed(busy_match)
  tabs = [resume(busy_match), open_page()]
  for tab in tabs { tab.resize(320, 640) }

  // Each tab does every deed, in a random order.
  var rng = random.new(each(0..3))
  var visits = Deed.all.flat_map(deed => [(0, deed), (1, deed)])
  rng.shuffle(edit visits)
  for (number, deed) in visits {
    (tab, other) = (tabs[number], tabs[1 - number])
    match deed {
      :play => play_in(tab, edit model, rng.below(100))
      :undo => {
        tab.click("Undo")
        model.rewind(model.moves.size - 1)
      }
      :rehearse_meanwhile => {
        rehearse(tab, "leap")
        play_in(other, edit model, rng.below(100))
        tab.click("Back to the match")
      }
      :watch_meanwhile => {
        tab.click("Watch the ballet")
        play_in(other, edit model, rng.below(100))
        tab.click("Back to the game")
      }
      :reload => tab.reload()
    }

    expect json.decode<SavedMatch>(tab.stored(:local, "match") else "")
      == SavedMatch { opponent: none, notation: model.notation() }
    expect tab.texts(css(".sheet")) == other.texts(css(".sheet"))
  }
}

test "a match that the browser has no room to save stays on the stage" {
  set_time_limit(120s)
  tab = open_duet()
  other = open_page()
  tab.set_storage_full(true)
  click_squares(tab, "b1 a1")
  tab.hide()
  other.click("Mute")
  wait(1s)
  tab.show()
  wait(1s)
  expect detail_of(tab) == "Clara twirls to a1."
}

test "going back in a tab that couldn't save a move keeps what another tab has saved since" {
  set_time_limit(120s)
  tab = resume(busy_match)
  helpers.start_match(tab, "friend")
  click_squares(tab, "c1 c2")
  other = open_page()
  tab.set_storage_full(true)
  click_squares(tab, "d6 d5")
  tab.set_storage_full(false)
  go_back(other)
  go_back(tab)
  expect (tab.stored(:local, "previous") else "").contains(busy_match)
  expect (tab.stored(:local, "match") else "").contains("c1c2")
}
