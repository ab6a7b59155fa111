// The two lines under the stage, which say what to do and what has just happened.
import ./ballet
import ./cast { Role }
import ./coach
import ./entrances
import ./game
import ./lessons { advice_for }
import ./narration {
  announce_entrance, describe_entrance, describe_prospect, describe_result, describe_turn, names_of,
}
import ./performance { Performance }
import ./selection

pub view Prompter() {
  <div class="prompter" role="status">
    <p class="headline">{headline()}</p>
    <p class="detail">{detail()}</p>
  </div>
}

pub view Surtitles(show: Performance) {
  <div class="prompter">
    if ballet.turn < show.moves.size {
      <p class="headline">
        if ballet.is_curtain_down {
          "Please take your seat."
        } else if ballet.is_before_step {
          "Next: {describe_turn(show, ballet.turn)}"
        } else {
          {describe_turn(show, ballet.turn)}
        }
      </p>
      <p class="detail">"Turn {ballet.turn + 1} of {show.moves.size}"</p>
    } else if show.now().outcome() is none {
      <p class="headline">"Intermission"</p>
      <p class="detail">"The rest hasn't been danced yet."</p>
    } else {
      <p class="headline">{describe_result(show.now().score)}</p>
      <p class="detail">"Curtain call"</p>
    }
  </div>
}

fn headline() -> Text {
  if game.performance.casting is some(casting) and game.entering is some(role) {
    return announce_entrance(casting, role)
  }

  if game.verdict == :passed { return "Brava!" }
  if game.verdict == :missed { return "Not this time." }
  if game.is_over { return describe_result(game.position.score) }
  if game.opponent is some(rival) and game.is_opponents_turn {
    return "The {rival.level.title} is thinking…"
  }

  if coach.hint is some(move) { return "Try {move.role.title} to {move.to.name()}." }
  if selection.dancer is some(role) { return "Where should {role.title} go?" }
  if game.lesson is some(lesson) { return "{lesson.title}. {lesson.goal()}." }
  troupe = game.position.to_move().title
  if game.opponent is none {
    "{troupe}'s cue. Choose a dancer."
  } else {
    "Your cue, {troupe}. Choose a dancer."
  }
}

fn detail() -> Text {
  if coach.aimed_at is some(prospect) { return describe_prospect(prospect) }
  if game.entering is some(role) { return entrances.refusal else prompt_entrance(role) }
  if selection.refusal is some(refusal) { return refusal }
  if game.performance.moves.is_empty() {
    if game.lesson is some(lesson) { return advice_for(lesson) }
    return "Catch a rival on a straight line between a dancer and her late shadow."
  }

  last_turn = describe_turn(game.performance, game.performance.moves.size - 1)
  if coach.endangered.is_empty() {
    last_turn
  } else {
    "{last_turn} Look after {names_of(coach.endangered)}."
  }
}

fn prompt_entrance(role: Role) -> Text {
  prompt = if game.opponent is some(rival) and game.is_opponents_turn {
    "The {rival.level.title} is casting {role.title}…"
  } else if entrances.chosen_delay is some(delay) {
    "{role.title} will be {delay.with_noun("cue", "cues")} late. Choose a ringed square."
  } else {
    "Choose {role.title}'s delay, and then a ringed square."
  }

  last = game.performance.casting?.entrances.last() else return prompt
  "{describe_entrance(last)} {prompt}"
}
