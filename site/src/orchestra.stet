// Plays the music for whichever turn is being danced.
import icons { Icon }
import ./ballet
import ./game
import ./playhead { bars_into_turn }
import ./settings
import ./speakers { Speakers }
import ./waltz { Tone }

// The speakers take a moment to wake, and a frame may be slow. A note that's later is left out.
const most_beats_late = 1.5

pub view SoundButton() {
  live label = if settings.has_sound { "Mute" } else { "Unmute" }

  <button
    class="ghost icon"
    aria-label={@label}
    data-tip={@label}
    on.click={settings.toggle_sound()}
  >
    <Icon name={if settings.has_sound { icons.volume_2 } else { icons.volume_x }}/>
  </button>
}

// How far the turn that's showing has got.
live beat = 3.0 * match ballet.show {
  some(show) => bars_into_turn(show, ballet.playhead)
  none => bars_into_turn(game.performance, game.playhead)
}

task follow_game {
  run while settings.has_sound and not game.is_settled and ballet.show is none
  restart on game.shown_turn

  await play(waltz.melody(game.performance, game.shown_turn))
}

task follow_ballet {
  run while settings.has_sound and ballet.is_dancing
  restart on ballet.turn

  show = ballet.show else return
  await play(waltz.melody(show, ballet.turn) + waltz.accompaniment(show, ballet.turn))
}

// Each note sounds as the dance passes it, so a turn that was paused goes on from where it was.
fn play(tones: [Tone]) {
  to_come = tones.filter(tone => tone.beat >= @beat).sorted_by(tone => tone.beat)
  if await Speakers.wake() != :awake { return }
  for tone in to_come {
    await until @beat > tone.beat
    if @beat - tone.beat <= most_beats_late { Speakers.sound(tone) }
  }
}
