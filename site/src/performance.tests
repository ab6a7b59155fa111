import ./spot { Step, mark, pause }

pub fn improvise(choices: [u8]) -> Performance {
  var performance = Performance(Position.opening())
  for choice in choices {
    moves = performance.now().moves()
    if not moves.is_empty() { _ = performance.play(moves[Int(choice) % moves.size]) }
  }

  performance
}

// This model has no trail. Its shadow walks by itself, taking steps from a queue, as in the brief.
data Model { role: Role, spot: Spot, shadow: Spot, queue: List<Step>, is_on_stage: Bool = true }

fn Model.cue(edit self, step: Step) {
  @spot = @spot.after(step) else panic("she left the stage")
  @queue.push(step)
  @shadow = @shadow.after(@queue.remove(0)) else panic("her shadow left the stage")
}

fn Model.ribbon(self) -> List<Spot> {
  (right, up) = (@shadow.column - @spot.column, @shadow.row - @spot.row)
  length = max(right.abs(), up.abs())
  if not @is_on_stage or length == 0 or right % length != 0 or up % length != 0 { return [] }
  List.filled_by(length - 1, i => Spot {
    column: @spot.column + (i + 1) * right / length,
    row: @spot.row + (i + 1) * up / length,
  })
}

test "whole matches agree with a model whose shadows walk by their own queues" (choices: [u8; 48]) {
  performance = improvise(choices)
  var models = Role.all.map(role => {
    spot = mark(role.classic_mark)
    Model { role, spot, shadow: spot, queue: List.filled(role.classic_delay, pause) }
  })

  for turn, move in performance.moves {
    var ribbons = List<Spot>()
    for edit model in models {
      if model.role.troupe != move.role.troupe { continue }
      model.cue(if model.role == move.role { model.spot.step_to(move.to) } else { pause })
      ribbons.append(model.ribbon())
    }

    for i, dancer in performance.positions[turn + 1].dancers {
      edit model = models[i]
      if model.role.troupe != move.role.troupe and ribbons.has(model.spot) {
        model.is_on_stage = false
      }

      expect (dancer.spot(), dancer.shadow()) == (model.spot, model.shadow)
      expect dancer.pending() == model.queue and dancer.is_on_stage == model.is_on_stage
    }
  }

  gone = models.count(model => model.role.troupe == :moon and not model.is_on_stage)
  expect performance.now().score.sun.catches == gone
}

test "notation reads back" (choices: List<u8>) {
  performance = improvise(choices)
  expect Performance.read(performance.notation()) == performance
}

test "rewinding brings back the queues and the score" (choices: [u8; 12], more: [u8; 12]) {
  var performance = improvise(concat([choices, more]))
  performance.rewind(12)
  expect performance == improvise(choices)
}

// These are cut short, out of turn, too far, from an empty mark and off the stage.
expect Performance.read(each("c1c", "d6d4", "c1c4", "a1a2", "c1c0")) is none
