// The dialog in which a match is set up.
import widgets/dialog
import ./ballet
import ./cast { Troupe }
import ./game
import ./narration { describe_match }
import ./performance { Opening }
import ./saved
import ./search { Level, Opponent }

pub view NewMatch(on.close) {
  var level = saved.current_match.opponent?.level
  var side = saved.current_match.opponent?.troupe.rival() else Troupe.sun
  var opening = saved.current_match.performance.opening()

  fn begin() {
    troupe = @side.rival()
    ballet.close()
    game.start(@level.map(chosen => Opponent { level: chosen, troupe }), @opening)
    on.close()
  }

  fn go_back() {
    ballet.close()
    game.go_back_to_previous()
    on.close()
  }

  <dialog.Dialog class="setup" aria-label="Set up a match" on.close={on.close()}>
    <form on.submit={begin()}>
      <h2>"Tonight's performance"</h2>
      <div class="choices">
        <fieldset>
          <legend>"Dance against"</legend>
          for choice in Level.all {
            <label>
              <input
                type="radio"
                name="level"
                value={choice.name}
                checked={@level == choice}
                on.change={@level = choice}
              />
              <span>"The {choice.title} " <small>{choice.reputation}</small></span>
            </label>
          }
          <label>
            <input
              type="radio"
              name="level"
              value="friend"
              checked={@level is none}
              on.change={@level = none}
            />
            <span>"A friend " <small>"takes turns with you at this screen."</small></span>
          </label>
        </fieldset>
        <fieldset disabled={@level is none}>
          <legend>"Your troupe"</legend>
          for troupe in Troupe.all {
            <label>
              <input
                type="radio"
                name="side"
                value={troupe.name}
                checked={@side == troupe}
                on.change={@side = troupe}
              />
              <span>
                "{troupe.title} "
                <small>
                  if troupe == :sun { "moves first." } else { "moves second." }
                </small>
              </span>
            </label>
          }
        </fieldset>
        <fieldset>
          <legend>"Opening"</legend>
          for choice in Opening.all {
            <label>
              <input
                type="radio"
                name="opening"
                value={choice.name}
                checked={@opening == choice}
                on.change={@opening = choice}
              />
              <span>"{choice.title} " <small>{choice.summary}</small></span>
            </label>
          }
        </fieldset>
      </div>
      <footer>
        <button type="button" on.click={on.close()}>"Cancel"</button>
        <button class="primary">"Raise the curtain"</button>
      </footer>
    </form>
    if saved.previous_match is some(previous) {
      <div class="previous">
        <button aria-describedby="previous-match" on.click={go_back()}>
          "Back to the previous match"
        </button>
        <small id="previous-match">{describe_match(previous)}</small>
      </div>
    }
  </dialog.Dialog>
}
