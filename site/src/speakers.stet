// Makes the sound of a note. It's a port, so that a test can listen.
import browser
import ./waltz { Tone, Voice }

pub port Speakers {
  // Waits until a note can sound. Before the first click or key press, that may be never.
  wake() within forever -> awake | unavailable

  // A note begins now or not at all, since one that waited would outlast its step, Mute or Pause.
  sound(tone: Tone)
}

pub data WebAudio {}

pub WebAudio is Speakers {
  fn wake(self) -> Speakers.wake { await start_audio() }
  fn sound(self, tone: Tone) { pluck(tone) }
}

// This is made for the first note.
var audio: AudioContext? = none

// How loud a note is, and for how many seconds it rings.
table touch_of(voice: Voice) -> (F64, F64) {
  :dancer        => (0.16, 1.8)
  :shadow        => (0.08, 1.8)
  :sparkle       => (0.06, 0.9)
  :accompaniment => (0.04, 0.9)
}

fn start_audio() -> Speakers.wake {
  if @audio is none and window.supports("AudioContext") { @audio = AudioContext() }
  context = @audio else return :unavailable
  if context.state != :running {
    await context.resume() catch _ { return :unavailable }
  }

  :awake
}

fn pluck(tone: Tone) {
  context = @audio else return

  // Its clock is stopped, so it would keep the note until it started again.
  if context.state != :running { return }
  start = context.current_time
  (loudness, seconds) = touch_of(tone.voice)
  frequency = 261.63 * (F64(tone.pitch) / 12.0).exp2()
  string = OscillatorNode(
    context,
    frequency: frequency,
    type: if tone.voice == :shadow { :sine } else { :triangle },
  )
  volume = GainNode(context, gain: 0)
  volume.gain.set_value_at_time(0, start)
  volume.gain.linear_ramp_to_value_at_time(loudness, start + 0.01)
  volume.gain.exponential_ramp_to_value_at_time(0.0005, start + seconds)
  string.connect(volume)
  volume.connect(context.destination)
  string.start(start)
  string.stop(start + seconds)
}
