// Plays the music for whichever turn is being danced.
import browser
import icons { Icon }
import ./ballet
import ./game
import ./saved
import ./waltz { Tone, Voice }

// A browser allows sound only after a click or a key press, so this is made for the first note.
var audio: AudioContext? = none

pub view SoundButton() {
  live label = if saved.has_sound { "Mute" } else { "Unmute" }

  <button class="ghost icon" aria-label={@label} data-tip={@label} on.click={saved.toggle_sound()}>
    <Icon name={if saved.has_sound { icons.volume_2 } else { icons.volume_x }}/>
  </button>
}

task follow_game {
  run while saved.has_sound and not game.is_settled
  restart on game.shown_turn

  play(waltz.melody(game.performance, game.shown_turn), game.seconds_per_bar)
}

task follow_ballet {
  run while saved.has_sound and ballet.is_dancing
  restart on ballet.turn

  show = ballet.show else return
  play(
    waltz.melody(show, ballet.turn) + waltz.accompaniment(show, ballet.turn),
    ballet.tempo.seconds_per_bar,
  )
}

fn play(tones: [Tone], seconds_per_bar: F64) {
  if @audio is none and window.supports("AudioContext") { @audio = AudioContext() }
  context = @audio else return
  for tone in tones {
    sound(context, tone, context.current_time + tone.beat * seconds_per_bar / 3.0)
  }
}

// How loud a note is, and for how many seconds it rings.
table touch_of(voice: Voice) -> (F64, F64) {
  :dancer        => (0.16, 1.8)
  :shadow        => (0.08, 1.8)
  :sparkle       => (0.06, 0.9)
  :accompaniment => (0.04, 0.9)
}

fn sound(context: AudioContext, tone: Tone, start: F64) {
  (loudness, seconds) = touch_of(tone.voice)
  frequency = 261.63 * (F64(tone.pitch) / 12.0).exp2()
  string = OscillatorNode(
    context,
    frequency: frequency,
    type: if tone.voice == :shadow { :sine } else { :triangle },
  )
  volume = GainNode(context, gain: 0)
  volume.gain.set_value_at_time(0, start)
  volume.gain.linear_ramp_to_value_at_time(loudness, start + 0.01)
  volume.gain.exponential_ramp_to_value_at_time(0.0005, start + seconds)
  string.connect(volume)
  volume.connect(context.destination)
  string.start(start)
  string.stop(start + seconds)
}
