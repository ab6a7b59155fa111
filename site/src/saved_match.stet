// A match, as it's written in the browser's storage.
import json { Json }
import ./cast { Delay }
import ./matches { Match }
import ./performance { Opening, Performance }
import ./search { Opponent }

// Only the entrances and moves are kept. They're played out again on loading, so the rules check
// every one.
pub data SavedMatch is Json {
  opponent: Opponent?,
  notation: Text,
  opening: Opening = :classic,
  kept_delays: List<Delay> = [],
}

pub fn SavedMatch.of(played: Match) -> SavedMatch {
  SavedMatch {
    opponent: played.opponent,
    notation: played.performance.notation(),
    opening: played.performance.opening(),
    kept_delays: played.performance.casting?.kept_delays else [],
  }
}

pub fn SavedMatch.read(self) -> Match? {
  performance = try Performance.read(@notation, opening: @opening, kept_delays: @kept_delays)
  Match { opponent: @opponent, performance }
}
