// The buttons under the stage during a game.
import icons { Icon }
import ./coach
import ./game

pub view Controls() {
  <div class="controls">
    <button disabled={not game.can_undo} on.click={game.undo()}>
      <Icon name={icons.undo_2}/>"Undo"
    </button>
    <button disabled={not game.is_players_turn} on.click={coach.give_hint()}>
      <Icon name={icons.lightbulb}/>"Hint"
    </button>
    <label class="switch">
      <input
        type="checkbox"
        role="switch"
        checked={coach.gives_warnings}
        on.change={coach.toggle_warnings()}
      />
      "Warnings"
    </label>
  </div>
}
