// What the browser keeps from one visit to the next.
import json { Json }
import storage
import ./game
import ./lessons { Lesson }
import ./performance { Performance }
import ./position { Position }
import ./search { Opponent }

// Only the moves are kept. They're played out again on loading, so the rules check every one.
data SavedMatch is Json { opponent: Opponent?, notation: Text }

const first_match = SavedMatch {
  opponent: Opponent { level: :understudy, troupe: :moon },
  notation: "",
}

live match_slot = storage.slot("match", first_match, on.outside_change: game.follow_other_tab())
live passed_slot = storage.slot("passed", List<Lesson>())
live sound_slot = storage.slot("sound", true)
live warnings_slot = storage.slot("warnings", true)

pub live passed_lessons = @passed_slot.value
pub live has_sound = @sound_slot.value
pub live has_warnings = @warnings_slot.value

pub fn toggle_sound() { @sound_slot.set(not @has_sound) }
pub fn toggle_warnings() { @warnings_slot.set(not @has_warnings) }

pub fn keep_pass(lesson: Lesson) {
  @passed_slot.change(it => if not it.has(lesson) { it.push(lesson) })
}

pub fn last_opponent() -> Opponent? { @match_slot.value.opponent }

pub fn last_performance() -> Performance {
  Performance.read(@match_slot.value.notation) else Performance(Position.opening())
}

pub fn keep_match(opponent: Opponent?, performance: Performance) {
  @match_slot.set(SavedMatch { opponent, notation: performance.notation() })
}
