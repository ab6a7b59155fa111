import ../notations { match_b }
import ../performance { improvise, performed }
import ../position { Position }
import ../staging { stage }
import ./layout { nearest_mark }

pub fn labels_in(position: Position, lettering: Lettering = :small) -> Labels {
  labels_at(Performance(position), 0.0, lettering)
}

// Each initial, with the mark that it's nearest to.
fn initials_of(labels: Labels) -> List<Text> {
  labels.initials
    .sorted_by(it => Int(it.role))
    .map(it => "{it.role.initial()} {nearest_mark(it.center).name()}")
}

test "a shadow wears her initial just while she's apart from a dancer who is on the stage" {
  // Clara is back where her shadow is, though she has two steps pending.
  expect initials_of(labels_in(stage("clara b1 b3 b1, giselle d1 d3, odile a6"))) == ["G d1"]

  // Odile has been caught, and left her shadow on c5.
  performance = performed(match_b)
  expect initials_of(labels_at(performance, 4.0, :small)) == ["A a1", "O c5", "M f6"]
  expect initials_of(labels_at(performance, 5.0, :small)) == ["A a1", "M f6"]
}

test "in the middle of a turn, the initials are with the shadows as they're drawn" {
  // Aurora's shadow is leaping from c1 to c3, and Clara is just leaving hers.
  performance = performed("c1c3d6d5b1a1")
  expect initials_of(labels_at(performance, 2.0, :small)) == ["A c1", "O d6"]
  expect initials_of(labels_at(performance, 2.5, :small)) == ["A c2", "C b1", "O d6"]
}

test "in any match, each initial is on her own shadow's square" (
  choices: List<u8>,
  cast_seed: u32,
) {
  position = copy improvise(choices, cast_seed: each(none, some(cast_seed))).now()
  apart = position.dancers
    .filter(it => it.is_on_stage and it.shadow() != it.spot())
    .sorted_by(it => Int(it.role))
  expect initials_of(labels_in(position, lettering: each(:small, :medium, :large)))
    == apart.map(it => "{it.role.title.first_bytes(1)} {it.shadow().name()}")
}
