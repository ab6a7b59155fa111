// What each move would win at once, and what it would put at risk.
import ./cast { Role }
import ./position { Move, Position }

pub data Prospect { move: Move, catches: List<Role>, risks: List<Role> }

pub fn prospects_in(position: Position) -> List<Prospect> {
  position.moves().map(move => {
    next = position.after(move)
    Prospect { move, catches: position.caught_by(next), risks: catchable_in(next) }
  })
}

// Those whom some move would catch.
fn catchable_in(position: Position) -> List<Role> {
  caught = position.moves().flat_map(move => position.caught_by(position.after(move)))
  Role.all.filter(role => caught.has(role))
}

// The dancers who might be caught where they stand, if a partner takes this cue.
pub fn endangered(prospects: [Prospect]) -> List<Role> {
  Role.all.filter(role => prospects.any(it => it.move.role != role and it.risks.has(role)))
}
