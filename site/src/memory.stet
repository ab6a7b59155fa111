// What the opponent remembers about the positions that it has searched.
import ./best_play { worth }
import ./position { Move, Position }

// A search that's cut off early only learns a bound on a position's value.
pub type Bound = exact | at_least | at_most
pub data Note { depth: Int, value: Int, bound: Bound, best: Move }

// The key is the whole position and not a hash of it, so two different ones can never be confused.
pub type Memory { notes: Map<Position, Note> }
  // A note can only be filed under a position that it's true of, queues and all.
  claim every position, note in @notes { note.is_true_of(position) }

pub spec fn Note.is_true_of(self, position: Position) -> Bool {
  match @bound {
    :exact => worth(position, @depth) == @value
    :at_least => worth(position, @depth) >= @value
    :at_most => worth(position, @depth) <= @value
  }
}

// Whether no note comes from a search that looked past that turn. One that did could settle a
// shallower search with another value than it would have found.
pub spec fn Memory.stops_by(self, turn: Int) -> Bool {
  every position, note in @notes { position.turn + note.depth <= turn }
}

pub fn Memory.new() -> Memory { Memory { notes: Map() } }

pub fn Memory.recall(self, position: Position) -> Note? {
  claim if result is some(note) { note.is_true_of(position) }

  @notes.get(position)
}

pub fn Memory.remember(edit self, position: Position, note: Note) {
  proved require note.is_true_of(position)
  claim @recall(position) == note

  // A note is never taken for a position with a different queue, however alike their stages are.
  claim every other: Position {
    if have_different_queues(position, other) { @recall(other) == (old self).recall(other) }
  }

  @notes[position] = note
}

spec fn have_different_queues(one: Position, other: Position) -> Bool {
  any i in 0..min(one.dancers.size, other.dancers.size) {
    one.dancers[i].pending() != other.dancers[i].pending()
  }
}

// Whether this note answers a search to that depth, which only cares about values from low to high.
pub fn Note.settles(self, depth: Int, low: Int, high: Int) -> Bool {
  @depth >= depth and match @bound {
    :exact => true
    :at_least => @value >= high
    :at_most => @value <= low
  }
}
