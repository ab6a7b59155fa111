// The page's own turns.
import worker
import ./ballet
import ./entrances
import ./game
import ./lessons { Lesson }
import ./position { Position }
import ./search { Choice }

// Searches on another core, so that the dancing goes on meanwhile. A rehearsal is searched to its
// last cue, whatever the depth.
pub fn think(max_depth: Int) -> Choice {
  position = copy game.position
  lesson = copy game.lesson
  depth = min(max_depth, game.turns_left)
  seed = Random.below(1_000_000)
  choice = match await worker.run(() => choose(position, lesson, depth, seed)) {
    some(found) => found

    // This browser has no worker to give, and a stutter is better than no answer.
    none => choose(position, lesson, depth, seed)
  }

  choice else panic("nobody thinks once the match is over")
}

fn choose(position: Position, lesson: Lesson?, depth: Int, seed: Int) -> Choice? {
  match lesson {
    some(rehearsed) => rehearsed.choose(position, seed)
    none => search.choose(position, depth, seed)
  }
}

var last_search: (Position, Choice)? = none

// The search behind the move that has just been made, if the page made it.
pub live last_choice = if @last_search is some((reached, choice)) and reached == game.position {
  some(choice)
} else {
  none
}

// Undo or a new match stops this, so an answer is never played in a position that it wasn't for.
task answer {
  run while game.is_opponents_turn and ballet.show is none
  restart on game.position, game.opponent

  // A hidden tab gets no frames, so it leaves the answer to the tab where it can be seen danced.
  if not Window.is_visible() { _ = await Window.next_frame() }

  if game.entering is not none {
    await sleep(600ms)
    return entrances.enter_at_random()
  }

  opponent = game.opponent else return
  choice = await think(opponent.level.depth)
  await until game.is_settled
  await sleep(300ms)
  game.play(choice.move)
  @last_search = (game.position, choice)
}
