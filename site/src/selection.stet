// Making a move: a person selects one of her dancers, and then a mark to send her to.
import ./cast { Role }
import ./game
import ./narration { explain_refusal }
import ./position { Move }
import ./spot { Spot }

pub var dancer: Role? = none

// Why the last mark that was chosen did nothing.
pub var refusal: Text? = none

// Her own dancer's mark changes who is selected, and any other is where she wants to go.
pub fn choose(spot: Spot) {
  if not game.is_players_turn { return }
  match own_dancer_on(spot) {
    some(role) => select(if @dancer == role { none } else { role })
    none => send_to(spot)
  }
}

pub fn select(role: Role?) {
  game.skip_to_end()
  @dancer = role
  @refusal = none
}

fn send_to(spot: Spot) {
  game.skip_to_end()
  match move_to(spot) {
    some(move) => game.play(move)
    none => @refusal = explain_refusal(game.position, @dancer, spot)
  }
}

pub fn own_dancer_on(spot: Spot) -> Role? {
  role = (try game.position.dancer_on(spot)).role
  if game.is_players_turn and role.troupe == game.position.to_move() { role } else { none }
}

// The selected dancer's move to that mark, if it's allowed.
pub fn move_to(spot: Spot) -> Move? {
  move = Move { role: try @dancer, to: spot }
  if game.position.allows(move) { move } else { none }
}

pub fn forget() {
  @dancer = none
  @refusal = none
}
