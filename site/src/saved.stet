// The current match and the previous one, which the browser keeps from one visit to the next.
import json
import storage
import ./game
import ./matches { Match }
import ./saved_match { SavedMatch }
import ./search { Opponent }

const first_match = SavedMatch {
  opponent: Opponent { level: :understudy, troupe: :moon },
  notation: "",
}

live match_slot = storage.slot("match", first_match, on.outside_change: follow_other_tab())
live previous_slot = storage.slot<SavedMatch?>("previous", none)

// This is written only to see whether it fits. If it doesn't, its slot tells the person.
live room_slot = storage.slot("room", "")

data Matches { current: SavedMatch, previous: SavedMatch? }

// The two matches wait here while there's no room to save them. Saving just one of them could
// overwrite the only copy of the other.
var waiting: Matches? = none
live matches = @waiting else Matches { current: @match_slot.value, previous: @previous_slot.value }
live current = @matches.current

pub live previous_match: Match? = @matches.previous?.read()

pub fn last_match() -> Match { @current.read() else Match(last_opponent(), :classic) }
pub fn last_opponent() -> Opponent? { @current.opponent }

pub fn keep_match(played: Match) { keep(Matches { ..@matches, current: SavedMatch.of(played) }) }

fn follow_other_tab() {
  @waiting = none
  game.follow_other_tab()
}

pub fn start_match(next: Match) {
  previous = if worth_keeping() is some(left) { some(left) } else { @matches.previous }
  keep(Matches { current: SavedMatch.of(next), previous })
}

// This asks for room for both in full, so that it never makes room by dropping a saved match that
// only a waiting one has replaced.
pub fn swap_matches() {
  previous = @previous_match else return
  swapped = Matches { current: SavedMatch.of(previous), previous: worth_keeping() }
  keep(swapped, least_room: json.encode(swapped.current).size + json.encode(swapped.previous).size)
}

// Saves both matches or neither. The room is tried first, since a write can't safely be taken back,
// and a slot that has failed stops following the other tabs.
fn keep(take next: Matches, least_room: Int = 0) {
  is_previous_new = next.previous != @previous_slot.value or @previous_slot.has_failed
  for_current = room_to_save("match", json.encode(next.current), @match_slot.is_unreadable)
  for_previous = if is_previous_new {
    room_to_save("previous", json.encode(next.previous), @previous_slot.is_unreadable)
  } else {
    0
  }

  @waiting = next
  if not has_room_for(max(for_current + for_previous, least_room)) { return }

  // A write that frees room goes last, since the slots may spend that room on their own records.
  if for_previous > 0 {
    @previous_slot.set(next.previous)
    if @previous_slot.has_failed { return }
  }

  @match_slot.set(next.current)
  if @match_slot.has_failed { return }
  if is_previous_new and for_previous == 0 { @previous_slot.set(next.previous) }
  @waiting = none
}

// In characters. A slot first copies a text that it can't read to another key.
fn room_to_save(key: Str, text: Str, is_unreadable: Bool) -> Int {
  stored = Storage.get(:local, key) else return key.size + text.size
  copied = if is_unreadable { "{key}.unread".size + stored.size } else { 0 }
  copied + max(text.size - stored.size, 0)
}

fn has_room_for(size: Int) -> Bool {
  // After a failure, any write that fits takes the slot's notice away.
  if size > 0 or @room_slot.has_failed {
    @room_slot.set(" ".repeat(size))
    _ = Storage.set(:local, "room", none)
  }

  size == 0 or not @room_slot.has_failed
}

// The current match, unless no person has moved in it.
fn worth_keeping() -> SavedMatch? {
  if last_match().before_players_move() is none { none } else { @current }
}
