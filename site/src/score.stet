// What each troupe has earned, and who has won by it.
import ./cast { Troupe }
import ./rulebook

pub const catches_to_win = 3

pub data Tally { catches: Int = 0, roses: Int = 0 }
pub data Score { sun: Tally = Tally {}, moon: Tally = Tally {} }
pub type Outcome = won(Troupe) | drawn

pub fn Score.of(self, troupe: Troupe) -> Tally {
  claim if troupe == :sun { result == @sun } else { result == @moon }

  if troupe == :sun { @sun } else { @moon }
}

pub fn Score.plus(self, troupe: Troupe, catches: Int, roses: Int) -> Score {
  before = @of(troupe)
  tally = Tally { catches: before.catches + catches, roses: before.roses + roses }
  if troupe == :sun { Score { ..self, sun: tally } } else { Score { ..self, moon: tally } }
}

// Whether a troupe has caught enough rivals to end the match early.
pub fn Score.is_decisive(self) -> Bool { max(@sun.catches, @moon.catches) >= catches_to_win }

// Who wins if the curtain falls now. Roses only break a tie.
pub fn Score.outcome(self) -> Outcome {
  claim (result == :drawn) == (@sun == @moon)
  claim (result == :won(:sun)) == rulebook.beats(@sun, @moon)
  claim (result == :won(:moon)) == rulebook.beats(@moon, @sun)
  claim never panics

  sun = (@sun.catches, @sun.roses)
  moon = (@moon.catches, @moon.roses)
  if sun == moon { :drawn } else if sun > moon { :won(:sun) } else { :won(:moon) }
}

expect Score { sun: Tally { catches: 1 }, moon: Tally { roses: 40 } }.outcome() == :won(:sun)
expect Score { sun: Tally { roses: 4 }, moon: Tally { roses: 5 } }.outcome() == :won(:moon)
expect Score { moon: Tally { catches: 3 } }.is_decisive()
expect not Score { sun: Tally { catches: 2 }, moon: Tally { catches: 2 } }.is_decisive()
