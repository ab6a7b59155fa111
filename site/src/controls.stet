// The buttons under the stage during a game.
import icons { Icon }
import ./game

pub view Controls() {
  <div class="controls">
    <button disabled={not game.can_undo} on.click={game.undo()}>
      <Icon name={icons.undo_2}/>"Undo"
    </button>
  </div>
}
