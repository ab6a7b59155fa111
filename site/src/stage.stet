// The canvas, and the buttons that lie over it.
import browser
import ./ballet
import ./canvas { keep_painted }
import ./coach
import ./entrances
import ./game
import ./marks { Marks }
import ./paint/brush { Pen }
import ./paint/guides { Guides }
import ./paint/labels { Labels, labels_at }
import ./paint/lettering { Lettering }
import ./paint/picture
import ./selection

live guides = Guides {
  is_settled: game.is_settled,
  is_players_turn: game.is_players_turn,
  outcome: game.outcome,
  selected: selection.dancer,
  aim: marks.aim,
  prospects: coach.prospects,
  endangered: coach.endangered,
  hint: coach.hint,
  entering: game.entering,
  entrances: entrances.spots_on_offer,
}

var lettering = Lettering.small
live game_labels = labels_at(game.performance, F64(game.performance.moves.size), @lettering)

live ballet_labels: Labels? = match ballet.show {
  some(show) if ballet.is_studied => labels_at(show, ballet.shown_playhead, @lettering)
  else => none
}

pub view Stage() {
  <div class="stage">
    <canvas
      role="img"
      aria-label="The stage"
      on.mount={await keep_painted(element, paint)}
    ></canvas>
    if ballet.show is none {
      <Marks/>
    } else if ballet.is_curtain_down {
      <button class="primary begin" on.click={ballet.play_or_pause()}>"Begin the ballet"</button>
    }
  </div>
}

fn paint(pen: Pen, seconds: F64) {
  fitting = Lettering.for_canvas(pen.canvas.client_width)
  if @lettering != fitting { @lettering = fitting }
  match ballet.show {
    some(show) =>
      picture.paint_ballet(pen, show, ballet.shown_playhead, @ballet_labels, @lettering, seconds)
    none => picture.paint_game(
      pen, game.performance, game.playhead, @guides, @game_labels, @lettering, seconds,
    )
  }
}
