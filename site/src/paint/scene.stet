// The choreography: where everyone is, and in what pose, at any instant of a match.
import math { pi, tau }
import ../cast { Delay, Role }
import ../dancer { Dancer }
import ../performance { Performance }
import ../playhead { bars_into_turn, turn_at }
import ../spot { Spot }
import ./layout { Place, center_stage, place_of }
import ./pose { Pose, arabesque, curtsy, leap, pirouette, resting }

// `facing` is 1 toward the audience's right and -1 toward their left, and passes 0 in a turn.
pub data Stance { place: Place, pose: Pose = resting, lift: F64 = 0.0, facing: F64 = 1.0 }

// The numbers run from 0 to 1. A ribbon flares while it's making a catch.
pub data Figure {
  role: Role,
  delay: Delay,
  body: Stance,
  shadow: Stance,
  opacity: F64 = 1.0,
  ribbon: F64 = 0.0,
  flare: F64 = 0.0,
}

// From 0 when her shadow is at her feet, to 1 when it's a whole mark away or more.
pub fn Figure.separation(self) -> F64 {
  gap = @body.place - @shadow.place
  min(gap.column.abs() + gap.row.abs(), 1.0)
}

// Sparks fly from where a dancer was caught.
pub data Burst { role: Role, place: Place, progress: F64 }

pub data Scene { figures: List<Figure> = [], bursts: List<Burst> = [] }

// Where the main spotlight is. As a turn begins, it swings over from the last dancer to this one.
pub fn lead_at(performance: Performance, playhead: F64) -> Place {
  turn = turn_at(performance, playhead)
  last = if turn == 0 { center_stage } else { place_of(performance.moves[turn - 1].to) }
  move = performance.moves.get(turn) else return last
  bars = bars_into_turn(performance, playhead)
  dancer = place_of(performance.origin(turn)).toward(place_of(move.to), ease(bars))
  last.toward(dancer, ease(bars * 3.0))
}

// `idle_at` gives the pose, at any playhead, of those who aren't taking a step.
pub fn scene_at(performance: Performance, playhead: F64, idle_at: fn(F64) -> Pose) -> Scene {
  turn = turn_at(performance, playhead)
  before = performance.positions[turn]
  after = performance.positions[min(turn + 1, performance.moves.size)]
  bars = bars_into_turn(performance, playhead)

  var scene = Scene {}
  for i, dancer in before.dancers {
    if not dancer.is_on_stage { continue }
    later = after.dancers[i]
    idle = idle_at(playhead)
    shadow_idle = idle_at(playhead - F64(2 * dancer.delay()))
    var figure = stepping(dancer, later, min(bars, 1.0), idle, shadow_idle)
    if bars > 1.0 and not later.is_on_stage {
      figure.make_exit(bars - 1.0)
      scene.bursts.push(Burst {
        role: later.role,
        place: place_of(later.spot()),
        progress: (bars - 1.0) / 2.0,
      })
    } else if bars > 1.0 and before.has_rival_on_ribbon(later) {
      figure.flare = swell((bars - 1.0) / 2.0)
      figure.body.pose = idle.toward(arabesque, figure.flare)
    }

    scene.figures.push(figure)
  }

  scene
}

fn stepping(before: Dancer, after: Dancer, progress: F64, idle: Pose, shadow_idle: Pose) -> Figure {
  Figure {
    role: before.role,
    delay: before.delay(),
    body: stance_between(before.spot(), after.spot(), progress, idle),
    shadow: stance_between(before.shadow(), after.shadow(), progress, shadow_idle),
    ribbon: ribbon_of(before) + (ribbon_of(after) - ribbon_of(before)) * ease(progress),
  }
}

fn ribbon_of(dancer: Dancer) -> F64 {
  if dancer.has_ribbon() { 1.0 } else { 0.0 }
}

// A short step is a pirouette, and a long one is a leap. Since the step alone decides, a shadow
// dances it just as its dancer did.
fn stance_between(from: Spot, to: Spot, progress: F64, idle: Pose) -> Stance {
  place = place_of(from).toward(place_of(to), ease(progress))
  match from.step_to(to).length() {
    0 => Stance { place, pose: idle }
    1 => Stance {
      place,
      pose: idle.toward(pirouette, swell(progress)),
      facing: (tau * ease(progress)).cos(),
    }
    else => Stance {
      place,
      pose: idle.toward(leap, swell(progress)),
      lift: 75.0 * (pi * ease(progress)).sin(),
      facing: if to.column < from.column { 1.0 - 2.0 * swell(progress) } else { 1.0 },
    }
  }
}

// She curtsies for a bar, and then leaps off toward the nearer wing.
fn Figure.make_exit(edit self, bars: F64) {
  side = if @body.place.column < center_stage.column { -1.0 } else { 1.0 }
  gone = ease(bars - 1.0)
  @body.pose = @body.pose.toward(curtsy, ease(bars * 2.0)).toward(leap, ease((bars - 1.0) * 3.0))
  @body.facing = side
  @body.place.column += side * 3.0 * gone
  @body.lift = 70.0 * (pi * gone).sin()
  @opacity = 1.0 - gone * gone
}

// Goes from 0 to 1 with a gentle start and stop.
pub fn ease(progress: F64) -> F64 { (1.0 - (pi * progress.clamp(0.0, 1.0)).cos()) / 2.0 }

// Rises from 0 to 1, holds, and falls back.
fn swell(progress: F64) -> F64 { ease(3.0 * min(progress, 1.0 - progress)) }
