// The replay: which performance is showing, and how far it has got.
import ./performance { Performance }
import ./playhead { advance, keep_time, landed, turn_at }

pub table Tempo | title: Str | seconds_per_bar: F64 {
  adagio        | "Adagio"   | 1.9
  andante       | "Andante"  | 1.25
  allegro       | "Allegro"  | 0.8
}

// The curtain rises in the bar before the first step.
const overture = -1.0

// This is none while the game is showing.
pub var show: Performance? = none
pub var playhead = overture
pub var is_playing = false
pub var tempo = Tempo.andante

pub live length = @show?.moves.size else 0
pub live turn = @show.map(it => turn_at(it, @playhead)) else 0
pub live is_curtain_down = not @is_playing and @playhead == overture
pub live is_dancing = @is_playing and @playhead >= 0.0 and @turn < @length

// A step in the air is neither pending nor taken, so a paused ballet shows it landed. The playhead
// stays where it was, so that Play skips no note.
pub live shown_playhead = match @show {
  some(show) if not @is_playing => landed(show, @playhead)
  else => @playhead
}

// The slider stops the ballet here, where the turn's step hasn't begun.
pub live is_before_step = not @is_playing and @playhead == F64(@turn)

// Whether the ballet is stopped with its curtain up. The curtain call doesn't count.
pub live is_studied = match @show?.positions[@turn] {
  some(position) => not @is_playing and @playhead >= 0.0 and position.outcome() is none
  none => false
}

pub fn open(take performance: Performance, starts: Bool = true) {
  @show = performance
  @playhead = overture
  @is_playing = starts
}

pub fn close() {
  @show = none
  @is_playing = false
}

pub fn play_or_pause() {
  if @turn == @length { @playhead = overture }
  @is_playing = not @is_playing
}

pub fn seek(to: Int) {
  @playhead = F64(to.clamp(0, @length))
  @is_playing = false
}

pub fn set_tempo(to: Tempo) { @tempo = to }

task perform {
  run while @is_playing

  await keep_time(seconds => {
    @playhead = advance(@show else return, @playhead, seconds / @tempo.seconds_per_bar)
    if @turn == @length { @is_playing = false }
  })
}
