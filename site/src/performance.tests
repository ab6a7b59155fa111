import ./casting { cast_at_random }
import ./notations { casting_b, match_b, miscast }
import ./spot { Step, mark, pause }
import ./staging { move_of }

// For notations that are written in a test, where a wrong one is a bug.
pub fn performed(notation: Str) -> Performance {
  Performance.read(notation) else panic("that isn't a match")
}

// The classic opening, or a random casting if there's a seed.
pub fn opening_for(cast_seed: u32?) -> Performance {
  cast_seed.map(seed => Performance.cast(cast_at_random(seed))) else Performance.open(:classic)
}

// How the dancers start, going by the casting or the cast list, and not by any position.
pub fn entrances_of(performance: Performance) -> List<Entrance> {
  performance.casting?.entrances else Role.all.map(role => Entrance {
    role,
    delay: role.classic_delay,
    spot: mark(role.classic_mark),
  })
}

pub fn improvise(choices: [u8], cast_seed: u32? = none) -> Performance {
  var performance = opening_for(cast_seed)
  for choice in choices {
    moves = performance.now().moves()
    if not moves.is_empty() { _ = performance.play(moves[Int(choice) % moves.size]) }
  }

  performance
}

// This model has no trail. Its shadow walks by itself, taking steps from a queue, as in the brief.
data Model { role: Role, spot: Spot, shadow: Spot, queue: List<Step>, is_on_stage: Bool = true }

fn Model.cue(edit self, step: Step) {
  @spot = @spot.after(step) else panic("she left the stage")
  @queue.push(step)
  @shadow = @shadow.after(@queue.remove(0)) else panic("her shadow left the stage")
}

fn Model.ribbon(self) -> List<Spot> {
  (right, up) = (@shadow.column - @spot.column, @shadow.row - @spot.row)
  length = max(right.abs(), up.abs())
  if not @is_on_stage or length == 0 or right % length != 0 or up % length != 0 { return [] }
  List.filled_by(length - 1, i => Spot {
    column: @spot.column + (i + 1) * right / length,
    row: @spot.row + (i + 1) * up / length,
  })
}

test "whole matches agree with a model whose shadows walk by their own queues" (
  choices: [u8; 48],
  cast_seed: u32,
) {
  performance = improvise(choices, cast_seed: each(none, some(cast_seed)))
  var models = entrances_of(performance).map(it => Model {
    role: it.role,
    spot: it.spot,
    shadow: it.spot,
    queue: List.filled(it.delay, pause),
  })

  for turn, move in performance.moves {
    var ribbons = List<Spot>()
    for edit model in models {
      if model.role.troupe != move.role.troupe { continue }
      model.cue(if model.role == move.role { model.spot.step_to(move.to) } else { pause })
      ribbons.append(model.ribbon())
    }

    for i, dancer in performance.positions[turn + 1].dancers {
      edit model = models[i]
      if model.role.troupe != move.role.troupe and ribbons.has(model.spot) {
        model.is_on_stage = false
      }

      expect (dancer.spot(), dancer.shadow()) == (model.spot, model.shadow)
      expect dancer.pending() == model.queue and dancer.is_on_stage == model.is_on_stage
    }
  }

  gone = models.count(model => model.role.troupe == :moon and not model.is_on_stage)
  expect performance.now().score.sun.catches == gone
}

test "any match's notation reads back" (choices: List<u8>, cast_seed: u32) {
  performance = improvise(choices, cast_seed: each(none, some(cast_seed)))
  expect Performance.read(performance.notation()) == performance
}

test "rewinding brings back the queues and the score" (choices: [u8; 12], more: [u8; 12]) {
  var performance = improvise(concat([choices, more]))
  performance.rewind(12)
  expect performance == improvise(choices)
}

// These are cut short, out of turn, too far, from an empty mark and off the stage.
expect Performance.read(each("c1c", "d6d4", "c1c4", "a1a2", "c1c0")) is none

test "match B catches Odile, and the same moves don't if Aurora is cast as 1" {
  late = performed(match_b)
  expect late.caught_in(4) == [:odile] and late.notation() == match_b
  expect (late.now().score.sun.roses, late.now().score.moon.roses) == (0, 2)
  expect late.now().dancer(:aurora)?.shadow() == mark("a1")

  prompt = performed(match_b.replace("3a1", "1a1").replace("1c1", "3c1"))
  expect prompt.now().dancers.all(dancer => dancer.is_on_stage)
  expect prompt.now().dancer(:aurora)?.shadow() == mark("c5")
}

test "nobody moves until the eighth entrance, and nobody enters after it" {
  var performance = performed(casting_b.strip_suffix("2e6") else "")
  nikiya = Entrance { role: :nikiya, delay: 2, spot: mark("e6") }
  expect not performance.play(move_of("aurora a3"))
  expect performance.enter(nikiya) and not performance.enter(nikiya)
  expect performance.play(move_of("aurora a3"))
}

test "a cast match is never read as a classic one" {
  expect Performance.read("", opening: :cast)?.next_to_enter() == Role.aurora
  expect Performance.read("c1c3", opening: :cast) is none
}

expect miscast.all(notation => Performance.read(notation) is none)

test "no text makes the reader panic" (size: u8, rest: Text) {
  _ = Performance.read("{match_b.first_bytes(Int(size) % 45)}{rest}")
}
