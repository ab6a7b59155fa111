// What the dancers do when they aren't taking a step.
import ../cast { Role, Troupe }
import ../score { Outcome }
import ./pose { Pose, arabesque, crown, curtsy, pirouette, ready, resting }
import ./scene { Scene, ease }

// The dancers who may move raise an arm, and the one who has been chosen raises both.
pub fn stand_ready(edit scene: Scene, troupe: Troupe, selected: Role?, seconds: F64) {
  for edit figure in scene.figures {
    if selected == figure.role {
      figure.body.pose = crown
    } else if figure.role.troupe == troupe {
      breath = (2.0 * seconds + F64(Int(figure.role))).sin()
      figure.body.pose = resting.toward(ready, 0.92 + 0.08 * breath)
    }
  }
}

// The winners spin, and everyone else curtsies.
pub fn take_bows(edit scene: Scene, outcome: Outcome, seconds: F64) {
  for edit figure in scene.figures {
    if outcome == :won(figure.role.troupe) {
      figure.body.pose = pirouette
      figure.body.facing = (4.0 * seconds).cos()
    } else {
      figure.body.pose = resting.toward(curtsy, 0.7 + 0.3 * (1.5 * seconds).cos())
    }
  }
}

// In the ballet, those who pause go through a phrase in unison, at one pose to a turn.
pub fn corps_pose(playhead: F64) -> Pose {
  phrase = [resting, ready, crown, ready, arabesque, ready]
  turn = playhead.floor().to_int_clamped(0, 1000)
  phrase[turn % phrase.size].toward(phrase[(turn + 1) % phrase.size], ease(playhead - F64(turn)))
}
