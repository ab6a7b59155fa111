// The canvas, and the buttons that lie over it.
import browser
import ./ballet
import ./canvas { keep_painted }
import ./coach
import ./game
import ./marks { Marks }
import ./paint/arrows { arrows_in }
import ./paint/brush { Pen }
import ./paint/guides { Guides }
import ./paint/picture

live guides = Guides {
  is_players_turn: game.is_players_turn,
  outcome: game.outcome,
  selected: game.selected,
  aim: marks.aim,
  prospects: coach.prospects,
  endangered: coach.endangered,
  hint: coach.hint,
  entering: game.entering,
  entrances: game.spots_on_offer,
}

live game_arrows = arrows_in(game.position)
live ballet_arrows = ballet.paused_at.map(arrows_in)

pub view Stage() {
  <div class="stage">
    <canvas
      role="img"
      aria-label="The stage"
      on.mount={await keep_painted(element, paint)}
    ></canvas>
    if ballet.show is none {
      <Marks/>
    } else if ballet.is_curtain_down {
      <button class="primary begin" on.click={ballet.play_or_pause()}>"Begin the ballet"</button>
    }
  </div>
}

fn paint(pen: Pen, seconds: F64) {
  match ballet.show {
    some(show) => picture.paint_ballet(pen, show, ballet.playhead, @ballet_arrows, seconds)
    none => picture.paint_game(pen, game.performance, game.playhead, @guides, @game_arrows, seconds)
  }
}
