// Making an entrance: a person chooses a delay and then a mark, or else they're left to chance.
import ./cast { Delay }
import ./casting { Casting, Entrance }
import ./game
import ./narration { explain_refused_entrance }
import ./spot { Spot }

var picked_delay: Delay? = none

// Why the last mark that was chosen brought nobody on.
pub var refusal: Text? = none

live players_casting: Casting? = if game.is_players_entrance {
  game.performance.casting
} else {
  none
}

pub live delays_on_offer: List<Delay> = @players_casting?.delays() else []
pub live spots_on_offer: List<Spot> = @players_casting?.spots() else []

// A delay that's the only one left needn't be picked.
pub live chosen_delay: Delay? = if @delays_on_offer is [only] { only } else { @picked_delay }

pub fn choose_delay(delay: Delay) {
  if not @delays_on_offer.has(delay) { return }
  @picked_delay = delay
  @refusal = none
}

pub fn choose_spot(spot: Spot) {
  (some(casting), some(role)) = (@players_casting, game.entering) else return
  if @chosen_delay is some(delay) and @spots_on_offer.has(spot) {
    game.enter(Entrance { role, delay, spot })
  } else {
    @refusal = explain_refused_entrance(casting, role, spot)
  }
}

// All the entrances that are left, of both troupes.
pub fn surprise() {
  if not game.is_players_entrance { return }
  while game.entering is not none { enter_at_random() }
}

pub fn enter_at_random() {
  entrance = game.performance.casting?.random_entrance(Random.below(1_000_000))
  game.enter(entrance else panic("someone is due to enter"))
}

pub fn forget() {
  @picked_delay = none
  @refusal = none
}
