// Warnings and hints for the person who is to move.
import ./foresight { Prospect }
import ./game
import ./marks
import ./opponent
import ./position { Move, Position }
import ./selection
import ./settings

const hint_depth = 4

var last_hint: (Position, Move)? = none

pub live prospects: List<Prospect> = if not game.is_players_turn {
  []
} else if settings.has_warnings {
  game.lesson?.prospects_in(game.position) else foresight.prospects_in(game.position)
} else {
  foresight.prospects_in(game.position).map(it => Prospect { ..it, risks: [] })
}

pub live endangered = foresight.endangered(@prospects)

pub live aimed_at =
  @prospects.first_where(it => selection.dancer == it.move.role and marks.aim == it.move.to)

// A hint holds only in the position that it was for, and while its dancer is the chosen one.
pub live hint: Move? = match @last_hint {
  some((position, move)) if position == game.position and selection.dancer == move.role => move
  else => none
}

pub action give_hint() {
  skip if running

  if not game.is_players_turn { return }
  position = copy game.position
  choice = await opponent.think(hint_depth)
  if position != game.position or not game.is_players_turn { return }
  selection.select(choice.move.role)
  @last_hint = (position, choice.move)
}
