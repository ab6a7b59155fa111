// Makes the sound of a note. It's a port, so that a test can listen.
import browser
import ./waltz { Tone, Voice }

// A note can only begin now, since one that was scheduled would outlast Mute or Pause.
pub port Speakers {
  sound(tone: Tone)
}

pub data WebAudio {}

pub WebAudio is Speakers {
  fn sound(self, tone: Tone) { pluck(tone) }
}

// A browser allows sound only after a click or a key press, so this is made for the first note.
var audio: AudioContext? = none

// How loud a note is, and for how many seconds it rings.
table touch_of(voice: Voice) -> (F64, F64) {
  :dancer        => (0.16, 1.8)
  :shadow        => (0.08, 1.8)
  :sparkle       => (0.06, 0.9)
  :accompaniment => (0.04, 0.9)
}

fn pluck(tone: Tone) {
  if @audio is none and window.supports("AudioContext") { @audio = AudioContext() }
  context = @audio else return
  start = context.current_time
  (loudness, seconds) = touch_of(tone.voice)
  frequency = 261.63 * (F64(tone.pitch) / 12.0).exp2()
  string = OscillatorNode(
    context,
    frequency: frequency,
    type: if tone.voice == :shadow { :sine } else { :triangle },
  )
  volume = GainNode(context, gain: 0)
  volume.gain.set_value_at_time(0, start)
  volume.gain.linear_ramp_to_value_at_time(loudness, start + 0.01)
  volume.gain.exponential_ramp_to_value_at_time(0.0005, start + seconds)
  string.connect(volume)
  volume.connect(context.destination)
  string.start(start)
  string.stop(start + seconds)
}
