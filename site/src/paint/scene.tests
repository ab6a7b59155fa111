import ../performance { improvise, performed }
import ../playhead { landed, position_at }
import ../spot { mark }
import ./acting { corps_pose }

fn figure_at(notation: Str, playhead: F64, role: Role) -> Figure {
  figures = scene_at(performed(notation), playhead, corps_pose).figures
  figures.first_where(figure => figure.role == role) else panic("she isn't in the scene")
}

test "a shadow goes through the very poses that its dancer did, two cues later" {
  notation = "b1b3e6f6e1f1f6e6f1e1"
  progress = each(0.25, 0.5, 0.75)
  expect figure_at(notation, 4.0 + progress, :clara).shadow
    == figure_at(notation, progress, :clara).body
  expect figure_at(notation, 2.0 + progress, :clara).shadow.place == place_of(mark("b1"))
}

test "a dancer who is caught stays until the step has landed, and then goes" {
  // Aurora leaps from c3 over Odile on d4.
  notation = "c1c3d6d4c3e5"
  expect figure_at(notation, 2.3, :odile).body.place == place_of(mark("d4"))
  expect figure_at(notation, 2.6, :aurora).flare == 1.0
  expect figure_at(notation, 2.6, :clara).flare == 0.0
  expect figure_at(notation, 2.95, :odile).opacity < 0.2
  expect not scene_at(performed(notation), 3.0, corps_pose).figures
    .any(figure => figure.role == :odile)
}

test "wherever any match is stopped, everyone stands where the position that's shown has her" (
  choices: List<u8>,
  cast_seed: u32,
  share: u8,
) {
  performance = improvise(choices, cast_seed: each(none, some(cast_seed)))
  for turn in 0..performance.moves.size {
    playhead = landed(performance, F64(turn) + F64(share) / 256.0)
    position = position_at(performance, playhead)
    expect position.turn == if share == 0 { turn } else { turn + 1 }
    figures = scene_at(performance, playhead, corps_pose).figures
    for dancer in position.dancers.filter(it => it.is_on_stage) {
      expect figures.any(it => {
        (it.role, it.body.place, it.shadow.place)
          == (dancer.role, place_of(dancer.spot()), place_of(dancer.shadow()))
      })
    }
  }
}
