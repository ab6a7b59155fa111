// The current match and the previous one, which the browser keeps from one visit to the next.
// They are saved together or not at all, since one could overwrite the only copy of the other.
import json
import storage
import ./game
import ./matches { Match }
import ./room { has_room_for, room_to_write }
import ./saved_match { SavedMatch }
import ./search { Opponent }

data Matches { current: SavedMatch, previous: SavedMatch? }
type Write = current(SavedMatch) | previous(SavedMatch?)

const current_key = "match"
const previous_key = "previous"

const first_match = SavedMatch {
  opponent: Opponent { level: :understudy, troupe: :moon },
  notation: "",
}

live current_slot = storage.slot(current_key, first_match, on.outside_change: follow_other_tab())
live previous_slot = storage.slot<SavedMatch?>(previous_key, none)

// The two matches wait here while there's no room to save them.
var waiting: Matches? = none

live matches = @waiting
  else Matches { current: @current_slot.value, previous: @previous_slot.value }

// One that breaks the rules gives way to a new match between the same players.
pub live current_match = @matches.current.read() else Match(@matches.current.opponent, :classic)
pub live previous_match: Match? = @matches.previous?.read()

// The current match, unless no person has moved in it.
live worth_keeping: SavedMatch? = if @current_match.before_players_move() is none {
  none
} else {
  @matches.current
}

pub fn keep_match(played: Match) {
  next = Matches { ..@matches, current: SavedMatch.of(played) }
  keep(next, room_to_save(next))
}

pub fn start_match(started: Match) {
  previous = if @worth_keeping is some(left) { some(left) } else { @matches.previous }
  next = Matches { current: SavedMatch.of(started), previous }
  keep(next, room_to_save(next))
}

// This asks for room for a second copy of both, so that it never makes room by dropping a saved
// match that only a waiting one has replaced.
pub fn swap_matches() {
  previous = @previous_match else return
  next = Matches { current: SavedMatch.of(previous), previous: @worth_keeping }
  second_copy = json.encode(next.current).size + json.encode(next.previous).size
  keep(next, max(room_to_save(next), second_copy))
}

fn follow_other_tab() {
  @waiting = none
  game.follow_other_tab()
}

// The matches count at once, and are saved if there's that much room. The room is tried first,
// since a write can't safely be taken back, and a slot that has failed stops following the other
// tabs.
fn keep(next: Matches, room: Int) {
  @waiting = next
  if not has_room_for(room) { return }
  for write in writes_for(next) {
    if not make(write) { return }
  }

  @waiting = none
}

// The writes that save these matches, in their order.
fn writes_for(next: Matches) -> List<Write> {
  (current, previous) = (Write.current(next.current), Write.previous(next.previous))
  if next.previous == @previous_slot.value and not @previous_slot.has_failed { return [current] }

  // A write that frees room goes last, since the slots may spend that room on their own records.
  may_free_room = room_for(previous) == 0
  if may_free_room { [current, previous] } else { [previous, current] }
}

fn room_to_save(next: Matches) -> Int { writes_for(next).sum(room_for) }

fn room_for(write: Write) -> Int {
  match write {
    :current(saved) => room_to_write(current_key, json.encode(saved), @current_slot.is_unreadable)
    :previous(saved) =>
      room_to_write(previous_key, json.encode(saved), @previous_slot.is_unreadable)
  }
}

// Returns false if the browser refuses it.
fn make(write: Write) -> Bool {
  match write {
    :current(saved) => {
      @current_slot.set(saved)
      not @current_slot.has_failed
    }
    :previous(saved) => {
      @previous_slot.set(saved)
      not @previous_slot.has_failed
    }
  }
}
