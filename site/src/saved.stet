// What the browser keeps from one visit to the next.
import json { Json }
import storage
import ./cast { Delay }
import ./game
import ./lessons { Lesson }
import ./matches { Match }
import ./performance { Opening, Performance }
import ./search { Opponent }

// Only the entrances and moves are kept. They're played out again on loading, so the rules check
// every one.
data SavedMatch is Json {
  opponent: Opponent?,
  notation: Text,
  opening: Opening = :classic,
  kept_delays: List<Delay> = [],
}

fn SavedMatch.of(played: Match) -> SavedMatch {
  SavedMatch {
    opponent: played.opponent,
    notation: played.performance.notation(),
    opening: played.performance.opening(),
    kept_delays: played.performance.casting?.kept_delays else [],
  }
}

fn SavedMatch.read(self) -> Match? {
  performance = try Performance.read(@notation, opening: @opening, kept_delays: @kept_delays)
  Match { opponent: @opponent, performance }
}

const first_match = SavedMatch {
  opponent: Opponent { level: :understudy, troupe: :moon },
  notation: "",
}

live match_slot = storage.slot("match", first_match, on.outside_change: follow_other_tab())
live previous_slot = storage.slot<SavedMatch?>("previous", none)
live passed_slot = storage.slot("passed", List<Lesson>())
live sound_slot = storage.slot("sound", true)
live warnings_slot = storage.slot("warnings", true)

// The current match waits here while there's no room to save the previous one, since saving it
// would overwrite the only copy of that.
var waiting: SavedMatch? = none
live current = @waiting else @match_slot.value

pub live previous_match: Match? = @previous_slot.value?.read()
pub live passed_lessons = @passed_slot.value
pub live has_sound = @sound_slot.value
pub live has_warnings = @warnings_slot.value

pub fn toggle_sound() { @sound_slot.set(not @has_sound) }
pub fn toggle_warnings() { @warnings_slot.set(not @has_warnings) }

pub fn keep_pass(lesson: Lesson) {
  @passed_slot.change(it => if not it.has(lesson) { it.push(lesson) })
}

pub fn last_match() -> Match { @current.read() else Match(last_opponent(), :classic) }
pub fn last_opponent() -> Opponent? { @current.opponent }

pub fn keep_match(played: Match) {
  if @previous_slot.has_failed { @previous_slot.set(copy @previous_slot.value) }
  if @previous_slot.has_failed {
    @waiting = SavedMatch.of(played)
  } else {
    @waiting = none
    @match_slot.set(SavedMatch.of(played))
  }
}

fn follow_other_tab() {
  @waiting = none
  game.follow_other_tab()
}

pub fn start_match(next: Match) {
  if worth_keeping() is some(left) { @previous_slot.set(left) }
  keep_match(next)
}

pub fn swap_matches() {
  previous = copy @previous_match else return
  @previous_slot.set(worth_keeping())
  keep_match(previous)
}

// The current match, unless no person has moved in it.
fn worth_keeping() -> SavedMatch? {
  if last_match().before_players_move() is none { none } else { @current }
}
