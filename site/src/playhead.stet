// Tells the time in a performance, for the game, the ballet, the picture and the music.
// A playhead counts turns, so 2.5 is halfway through the third one.
import ./performance { Performance }
import ./position { Position }

// A step takes one bar. A catch takes two more, for the curtsy and the exit.
pub fn bars_in_turn(performance: Performance, turn: Size) -> Int {
  if turn < performance.moves.size and not performance.caught_in(turn).is_empty() { 3 } else { 1 }
}

pub fn turn_at(performance: Performance, playhead: F64) -> Int {
  playhead.floor().to_int_clamped(0, performance.moves.size)
}

pub fn bars_into_turn(performance: Performance, playhead: F64) -> F64 {
  turn = turn_at(performance, playhead)
  (playhead - F64(turn)) * F64(bars_in_turn(performance, turn))
}

// A turn's step lands at the end of its first bar, and any catch comes after that.
fn landing_in(performance: Performance, turn: Size) -> F64 {
  F64(turn) + 1.0 / F64(bars_in_turn(performance, turn))
}

// The position whose queues go with the shadows, as they last landed.
pub fn position_at(performance: Performance, playhead: F64) -> read Position {
  turn = turn_at(performance, playhead)
  performance.positions[if playhead < landing_in(performance, turn) { turn } else { turn + 1 }]
}

// Brings a step that has begun to its landing.
pub fn landed(performance: Performance, playhead: F64) -> F64 {
  turn = turn_at(performance, playhead)
  if playhead > F64(turn) { max(playhead, landing_in(performance, turn)) } else { playhead }
}

// Moves a playhead on. It stops where the next turn starts, so even a long frame skips none.
pub fn advance(performance: Performance, playhead: F64, bars: F64) -> F64 {
  turn = turn_at(performance, playhead)
  min(
    playhead + bars / F64(bars_in_turn(performance, turn)),
    min(playhead.floor() + 1.0, F64(performance.moves.size)),
  )
}

// Tells `pass` at each frame how many seconds have gone by since the last, until it's stopped.
pub fn keep_time(pass: fn(F64)) {
  var last_frame = await Window.next_frame()
  loop {
    now = await Window.next_frame()
    pass((now - last_frame) / 1000.0)
    last_frame = now
  }
}
