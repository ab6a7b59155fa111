// Plays the music for whichever turn is being danced.
import icons { Icon }
import ./ballet
import ./game
import ./saved
import ./speakers { Speakers }
import ./waltz { Tone }

pub view SoundButton() {
  live label = if saved.has_sound { "Mute" } else { "Unmute" }

  <button class="ghost icon" aria-label={@label} data-tip={@label} on.click={saved.toggle_sound()}>
    <Icon name={if saved.has_sound { icons.volume_2 } else { icons.volume_x }}/>
  </button>
}

task follow_game {
  run while saved.has_sound and not game.is_settled
  restart on game.shown_turn

  play(waltz.melody(game.performance, game.shown_turn), game.seconds_per_bar)
}

task follow_ballet {
  run while saved.has_sound and ballet.is_dancing
  restart on ballet.turn

  show = ballet.show else return
  play(
    waltz.melody(show, ballet.turn) + waltz.accompaniment(show, ballet.turn),
    ballet.tempo.seconds_per_bar,
  )
}

fn play(tones: [Tone], seconds_per_bar: F64) {
  for tone in tones { Speakers.sound(tone, tone.beat * seconds_per_bar / 3.0) }
}
