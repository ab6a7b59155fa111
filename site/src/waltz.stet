// Turns a match into music. Each step sounds a note, and its shadow sounds the same note when it
// gets there, so every match is a canon.
import ./performance { Performance }
import ./playhead { bars_in_turn }
import ./spot { Spot }

pub type Voice = dancer | shadow | sparkle | accompaniment

// A pitch is in semitones above middle C, and there are three beats to a bar.
pub data Tone { voice: Voice, pitch: Int, beat: F64 }

// No two notes of a pentatonic scale clash, whichever steps happen to fall together.
const scale = [0, 2, 4, 7, 9]

// Each chord has its bass note first.
const chords = [[-15, -3, 0, 4], [-19, -3, 0, 5], [-12, -5, 0, 4], [-17, -5, -1, 2]]

fn degree(number: Int) -> Int { 12 * (number / scale.size) + scale[number % scale.size] }
fn pitch_of(spot: Spot) -> Int { degree(2 + spot.column + spot.row) }

pub fn melody(performance: Performance, turn: Size) -> List<Tone> {
  var tones: List<Tone> = [
    Tone { voice: :dancer, pitch: pitch_of(performance.moves[turn].to), beat: 0.0 },
  ]
  for i, dancer in performance.positions[turn].dancers {
    shadow = performance.positions[turn + 1].dancers[i].shadow()
    if dancer.is_on_stage and shadow != dancer.shadow() {
      tones.push(Tone {
        voice: :shadow,
        pitch: pitch_of(shadow),
        beat: 0.5 + 0.5 * F64(dancer.delay()),
      })
    }
  }

  if not performance.caught_in(turn).is_empty() {
    for i in 0..8 {
      tones.push(Tone { voice: :sparkle, pitch: degree(7 + i), beat: 3.0 + F64(i) / 3.0 })
    }
  }

  tones
}

pub fn accompaniment(performance: Performance, turn: Size) -> List<Tone> {
  chord = chords[turn / 2 % chords.size]
  var tones = List<Tone>()
  for bar in 0..bars_in_turn(performance, turn) {
    tones.push(Tone { voice: :accompaniment, pitch: chord[0], beat: F64(3 * bar) })
    for beat in 1..=2 {
      for pitch in chord[1..] {
        tones.push(Tone { voice: :accompaniment, pitch, beat: F64(3 * bar + beat) })
      }
    }
  }

  tones
}
