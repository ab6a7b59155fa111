// A short way to write a position in the source.
import ./cast { Role }
import ./dancer { Dancer }
import ./position { Move, Position }
import ./spot { mark }

// Reads a list such as "clara b1 b3 b3, odile c4". Each dancer has her trail, from her shadow to
// herself, or just one mark if she's at rest. She has her classic delay.
pub fn stage(directions: Str) -> Position {
  dancers = directions.split(',').list().map(direction => place(direction.trim()))
  Position.staged(dancers) else panic("these dancers can't share the stage")
}

fn place(direction: Str) -> Dancer {
  words = direction.split(' ').list()
  role = role_named(words[0])
  var dancer = Dancer(role, role.classic_delay, mark(words[1]))
  for name in words[2..] { dancer.take_cue(mark(name)) }

  dancer
}

// Reads a move such as "clara b3".
pub fn move_of(direction: Str) -> Move {
  words = direction.split(' ').list()
  Move { role: role_named(words[0]), to: mark(words[1]) }
}

fn role_named(name: Str) -> Role { Role.from_name(name) else panic("there is no such dancer") }
