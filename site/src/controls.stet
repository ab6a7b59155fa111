// The buttons under the stage.
import browser
import icons { Icon }
import ./ballet
import ./cast { Troupe }
import ./casting { all_delays }
import ./coach
import ./entrances
import ./game
import ./lessons { Lesson }
import ./presses
import ./search { Opponent }
import ./settings
import ./sharing

pub view GameControls() {
  <div class="controls">
    // Undo may slide away between the two presses of a double click, as its row closes up.
    <button
      disabled={not game.can_undo}
      on.click={game.undo()}
      on.mount={await presses.repeat_if_missed(element, () => game.undo())}
    >
      <Icon name={icons.undo_2}/>"Undo"
    </button>
    <button disabled={not game.is_players_turn} on.click={coach.give_hint()}>
      <Icon name={icons.lightbulb}/>"Hint"
    </button>
    if game.lesson is some(lesson) {
      <RehearsalButtons lesson={lesson}/>
    } else if game.entering is some(role) {
      <CastingButtons troupe={role.troupe}/>
    } else {
      <MatchButtons/>
    }
    <label>
      <input
        type="checkbox"
        role="switch"
        checked={settings.has_warnings}
        on.change={settings.toggle_warnings()}
      />
      "Warnings"
    </label>
  </div>
}

view CastingButtons(troupe: Troupe) {
  <div class="delays {troupe.name}" role="group" aria-label="Delay">
    "Delay"
    for delay in all_delays {
      <button
        aria-label="{delay.with_noun("cue", "cues")} late"
        aria-pressed={entrances.chosen_delay == delay}
        disabled={not entrances.delays_on_offer.has(delay)}
        on.click={entrances.choose_delay(delay)}
      >
        "{delay}"
      </button>
    }
  </div>
  <button disabled={not game.is_players_entrance} on.click={entrances.surprise()}>
    <Icon name={icons.dices}/>"Surprise me"
  </button>
}

view MatchButtons() {
  <button
    class.primary={game.is_over}
    disabled={game.performance.moves.is_empty()}
    on.click={ballet.open(game.performance)}
  >
    <Icon name={icons.sparkles}/>"Watch the ballet"
  </button>
  if game.is_over {
    <RematchButtons/>
  } else if game.performance.moves.is_empty() and settings.passed_lessons.is_empty() {
    <button class="primary" on.click={game.rehearse(:leap)}>"Teach me"</button>
  }
}

// These wrap as one, so that they stay side by side.
view RematchButtons() {
  live opening = game.performance.opening()

  <div class="controls">
    if next_challenge() is some(rival) {
      <button on.click={game.start(rival, @opening)}>"Face the {rival.level.title}"</button>
    } else {
      <button on.click={game.start(game.opponent, @opening)}>"Dance again"</button>
    }
    <button on.click={game.change_places()}>"Change places"</button>
  </div>
}

// Whoever has beaten the page is offered its next level.
fn next_challenge() -> Opponent? {
  rival = try game.opponent
  if game.outcome != :won(rival.troupe.rival()) { return none }
  Opponent { ..rival, level: try rival.level.next() }
}

view RehearsalButtons(lesson: Lesson) {
  if game.verdict == :missed {
    <button class="primary" on.click={game.rehearse(lesson)}>"Try again"</button>
  } else if game.verdict == :passed and lesson.next() is some(next) {
    <button class="primary" on.click={game.rehearse(next)}>"Next rehearsal"</button>
  }
  <button on.click={game.return_to_match()}>"Back to the match"</button>
}

pub view BalletControls() {
  <div class="controls">
    <button
      class="icon"
      autofocus
      aria-label={if ballet.is_playing { "Pause" } else { "Play" }}
      on.click={ballet.play_or_pause()}
    >
      <Icon name={if ballet.is_playing { icons.pause } else { icons.play }}/>
    </button>
    <input
      type="range"
      aria-label="Turn"
      min="0"
      max={ballet.length}
      value={ballet.turn}
      on.input={ballet.seek(value)}
      on.mount={presses.guard_slider(element)}
    />
    <select aria-label="Tempo" value={ballet.tempo} on.change={ballet.set_tempo(value)}>
      for tempo in ballet.Tempo.all { <option value={tempo.name}>{tempo.title}</option> }
    </select>
    <button on.click={sharing.copy_link()}><Icon name={icons.link}/>"Copy link"</button>
    <button on.click={ballet.close()}>"Back to the game"</button>
  </div>
}
