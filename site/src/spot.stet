// The stage's floor: its marks, the steps between them, and what counts as a straight line.

pub const stage_size = 6

pub type Coordinate = Int where 0 <= it < stage_size
pub type Offset = Int where -stage_size < it < stage_size

// A mark on the floor. Row 0 is nearest to the audience, and column 0 is on their left.
pub data Spot { column: Coordinate, row: Coordinate }

// A change of place. A pause is a step that goes nowhere.
pub data Step { right: Offset, up: Offset }

pub const pause = Step { right: 0, up: 0 }

// In reading order, as the audience sees them.
pub const all_spots: List<Spot> = List.filled_by(stage_size * stage_size, i => Spot {
  column: i % stage_size,
  row: stage_size - 1 - i / stage_size,
})

pub fn Spot.at(column: Int, row: Int) -> Spot? {
  Spot { column: try Coordinate.of(column), row: try Coordinate.of(row) }
}

// Marks are named as on a chessboard, from "a1" to "f6".
pub fn Spot.name(self) -> Text { "{Char("abcdef"[@column])}{@row + 1}" }

pub fn Spot.parse(name: [u8]) -> Spot? {
  [letter, digit] = name else return none
  Spot.at(Int(letter) - 'a', Int(digit) - '1')
}

// For names that are written in the source, where a wrong one is a bug.
pub fn mark(name: Str) -> Spot { Spot.parse(name) else panic("there is no such mark") }

pub fn Spot.step_to(self, other: Spot) -> Step {
  claim @after(result) == other

  Step { right: other.column - @column, up: other.row - @row }
}

// Returns none if the step would leave the stage.
pub fn Spot.after(self, step: Step) -> Spot? { Spot.at(@column + step.right, @row + step.up) }

// The marks that a dancer could reach from here in one cue, on an empty stage.
pub fn Spot.landings(self) -> List<Spot> {
  claim every to: Spot { result.has(to) == @step_to(to).is_danceable() }

  all_spots.filter(to => @step_to(to).is_danceable())
}

// Where this mark would be with the stage turned half round.
pub fn Spot.turned(self) -> Spot {
  Spot { column: stage_size - 1 - @column, row: stage_size - 1 - @row }
}

pub fn Spot.is_in_spotlight(self) -> Bool { 2 <= @column <= 3 and 2 <= @row <= 3 }

// A diagonal step to the next mark has length 1, like any other.
pub fn Step.length(self) -> Int { max(@right.abs(), @up.abs()) }

// Whether it keeps to a row, a column or a diagonal.
pub fn Step.is_straight(self) -> Bool { @right == 0 or @up == 0 or @right.abs() == @up.abs() }

// Whether a dancer can take it in one cue.
pub fn Step.is_danceable(self) -> Bool { @is_straight() and 1 <= @length() <= 2 }

// Whether this mark is strictly between two others, along a row, a column or a diagonal.
pub fn Spot.is_between(self, one: Spot, other: Spot) -> Bool {
  // Walking in some direction from here reaches one end, and walking the opposite way reaches the
  // other.
  claim result == any right in -1..=1 {
    any up in -1..=1 {
      (right != 0 or up != 0)
        and leads_to(self, right, up, one)
        and leads_to(self, -right, -up, other)
    }
  }

  (out, back) = (@step_to(one), @step_to(other))
  sign(out.right) == -sign(back.right)
    and sign(out.up) == -sign(back.up)
    and out != pause
    and out.is_straight()
    and back.is_straight()
}

spec fn leads_to(from: Spot, right: Int, up: Int, to: Spot) -> Bool {
  any count in 1..stage_size {
    from.column + count * right == to.column and from.row + count * up == to.row
  }
}

fn sign(offset: Offset) -> Int { offset.clamp(-1, 1) }
