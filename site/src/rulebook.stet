// The numbered rules of README.md, for the claims to judge the code by. None of this ever runs.
//
// It repeats the code's numbers and tests on purpose, so that one slip can't change both. It does
// call `is_between`, `rival` and `Score.of`, which have claims of their own.
import ./cast { Delay, Role, Troupe }
import ./casting { Entrance }
import ./dancer { Dancer }
import ./position { Move, Position }
import ./score { Tally }
import ./spot { Spot }

// Rules 1, 4 and 5.
pub spec fn is_legal(position: Position, move: Move) -> Bool {
  move.role.troupe == whose_cue(position)
    and not is_curtain_due(position)
    and not is_occupied(position.dancers, move.to)
    and not is_on_rivals_ribbon(position.dancers, move.role.troupe, move.to)
    and any dancer in position.dancers {
      dancer.role == move.role and dancer.is_on_stage and is_in_reach(dancer.spot(), move.to)
    }
}

// Sun opens, and then the troupes take turns.
spec fn whose_cue(position: Position) -> Troupe {
  if position.turn % 2 == 0 { :sun } else { :moon }
}

// Rule 1: one or two squares along a row, a column or a diagonal.
spec fn is_in_reach(from: Spot, to: Spot) -> Bool {
  (columns, rows) = ((to.column - from.column).abs(), (to.row - from.row).abs())
  (columns, rows) is (1, 0) | (2, 0) | (0, 1) | (0, 2) | (1, 1) | (2, 2)
}

// Rule 3: between a rival and that rival's own shadow.
pub spec fn is_on_rivals_ribbon(dancers: [Dancer], troupe: Troupe, spot: Spot) -> Bool {
  any rival in dancers {
    rival.is_on_stage
      and rival.role.troupe != troupe
      and spot.is_between(rival.spot(), rival.shadow())
  }
}

// Rule 4: a shadow takes up no room, and nor does a dancer who has left.
spec fn is_occupied(dancers: [Dancer], spot: Spot) -> Bool {
  any dancer in dancers { dancer.is_on_stage and dancer.spot() == spot }
}

// Rule 5: three catches, or 24 cues each.
spec fn is_curtain_due(position: Position) -> Bool {
  position.score.sun.catches >= 3 or position.score.moon.catches >= 3 or position.turn >= 2 * 24
}

// Rules 5 and 6: more catches wins, and roses break a tie.
pub spec fn beats(one: Tally, other: Tally) -> Bool {
  one.catches > other.catches or (one.catches == other.catches and one.roses > other.roses)
}

// Rules 2, 3 and 6. This leaves nothing about the next position open.
pub spec fn is_next(before: Position, move: Move, after: Position) -> Bool {
  after.turn == before.turn + 1
    and have_stepped(before.dancers, move, after.dancers)
    and keeps_its_dancers(move.role.troupe, before.dancers, after.dancers)
    and are_caught(before.dancers, after.dancers)
    and is_scored(before, move.role.troupe, after)
}

// Rule 2: the moving troupe's trails, and no others, have each gone on by one mark.
pub spec fn have_stepped(before: [Dancer], move: Move, after: [Dancer]) -> Bool {
  after.size == before.size and every i, dancer in before {
    after[i].role == dancer.role and after[i].trail == trail_after(dancer, move)
  }
}

spec fn trail_after(dancer: Dancer, move: Move) -> [Spot] {
  if dancer.role.troupe != move.role.troupe { return dancer.trail }
  dancer.trail[1..] + [if dancer.role == move.role { move.to } else { dancer.spot() }]
}

// Your own move never costs you a dancer.
pub spec fn keeps_its_dancers(troupe: Troupe, before: [Dancer], after: [Dancer]) -> Bool {
  after.size == before.size and every i, dancer in before {
    if dancer.role.troupe == troupe { after[i].is_on_stage == dancer.is_on_stage }
  }
}

// Rule 3: a dancer leaves exactly when she's on a rival's ribbon, and nobody comes back.
pub spec fn are_caught(before: [Dancer], after: [Dancer]) -> Bool {
  after.size == before.size and every i, dancer in after {
    dancer.is_on_stage
      == (before[i].is_on_stage
        and not is_on_rivals_ribbon(after, dancer.role.troupe, dancer.spot()))
  }
}

// The troupe that moved scores the rivals who have just left, and its roses. Its rival scores
// nothing.
spec fn is_scored(before: Position, troupe: Troupe, after: Position) -> Bool {
  rival = troupe.rival()
  (had, has) = (before.score.of(troupe), after.score.of(troupe))
  has.catches == had.catches + count_gone(after.dancers, rival) - count_gone(before.dancers, rival)
    and has.roses == had.roses + count_lit(after.dancers, troupe)
    and after.score.of(rival) == before.score.of(rival)
}

pub spec fn count_gone(dancers: [Dancer], troupe: Troupe) -> Int {
  dancers.count(dancer => dancer.role.troupe == troupe and not dancer.is_on_stage)
}

// Rule 6: the lit squares are c3, c4, d3 and d4.
pub spec fn count_lit(dancers: [Dancer], troupe: Troupe) -> Int {
  dancers.count(
    dancer => dancer.role.troupe == troupe and dancer.is_on_stage and is_lit(dancer.spot())
  )
}

spec fn is_lit(spot: Spot) -> Bool { spot.column is 2 | 3 and spot.row is 2 | 3 }

pub proof fn only_one_is_next(before: Position, move: Move, one: Position, other: Position) {
  require is_next(before, move, one) and is_next(before, move, other)

  claim one == other

  prove one.dancers == other.dancers
}

// Casting's rules 1 to 3, for a casting that may be half made.
pub spec fn is_legal_casting(entrances: [Entrance]) -> Bool {
  entrances.size <= 8
    and can_add_up(entrances, 0)
    and can_add_up(entrances, 1)
    and every i, entrance in entrances {
      enters_at(entrance.role) == i
        and is_on_her_rows(entrance)
        and every j in 0..i { entrances[j].spot != entrance.spot }
    }
}

// Casting's rule 1.
spec fn enters_at(role: Role) -> Int {
  match role {
    :aurora => 0
    :odile => 1
    :clara => 2
    :myrtha => 3
    :kitri => 4
    :sylvia => 5
    :giselle => 6
    :nikiya => 7
  }
}

// Casting's rule 2: row 1 for Sun, and row 5 or 6 for Moon.
spec fn is_on_her_rows(entrance: Entrance) -> Bool {
  (entrance.role.troupe, entrance.spot.row + 1) is (:sun, 1) | (:moon, 5) | (:moon, 6)
}

// Casting's rule 3: some four delays add up to 8, and begin with those that a troupe has chosen.
spec fn can_add_up(entrances: [Entrance], first: Int) -> Bool {
  any a in 1..=3 {
    any b in 1..=3 {
      any c in 1..=3 {
        any d in 1..=3 {
          a + b + c + d == 8
            and may_be(entrances, first, a)
            and may_be(entrances, first + 2, b)
            and may_be(entrances, first + 4, c)
            and may_be(entrances, first + 6, d)
        }
      }
    }
  }
}

spec fn may_be(entrances: [Entrance], index: Int, delay: Int) -> Bool {
  if 0 <= index < entrances.size { entrances[index].delay == delay } else { true }
}

// A return match has eight delays that keep rule 3, and each entrance has its own. Any other match
// has none.
pub spec fn keeps_delays(entrances: [Entrance], kept: [Delay]) -> Bool {
  kept.is_empty()
    or (kept.size == 8
      and kept[0] + kept[2] + kept[4] + kept[6] == 8
      and kept[1] + kept[3] + kept[5] + kept[7] == 8
      and every i in 0..8 { may_be(entrances, i, kept[i]) })
}

// Change places: each dancer takes her opposite's delay, and her square with the stage turned half
// round. Row 5 is left out, since Sun may not enter on row 2.
pub spec fn is_return_casting(before: [Entrance], after: [Entrance]) -> Bool {
  after.size == 8 and every one in before {
    every other in after {
      if are_opposites(one.role, other.role) {
        other.delay == one.delay
          and (one.spot.row + 1 == 5
            or (one.spot.column + other.spot.column == 5 and one.spot.row + other.spot.row == 5))
      }
    }
  }
}

spec fn are_opposites(one: Role, other: Role) -> Bool {
  is_paired(one, other) or is_paired(other, one)
}

spec fn is_paired(sun: Role, moon: Role) -> Bool {
  (sun, moon) is (:aurora, :odile) | (:clara, :myrtha) | (:kitri, :sylvia) | (:giselle, :nikiya)
}

// Casting's rule 4: just these dancers are on the stage, each with her shadow at her feet and as
// many waits as her delay. No cue has been spent, and nothing has been earned.
pub spec fn has_entered(entrances: [Entrance], position: Position) -> Bool {
  position.turn == 0
    and position.score.sun == Tally { catches: 0, roses: 0 }
    and position.score.moon == Tally { catches: 0, roses: 0 }
    and position.dancers.size == entrances.size
    and every i, dancer in position.dancers {
      dancer.role == entrances[i].role
        and dancer.is_on_stage
        and dancer.trail.size == entrances[i].delay + 1
        and every spot in dancer.trail { spot == entrances[i].spot }
    }
}
