// The canvas, and the buttons that lie over it.
import browser
import ./ballet
import ./coach
import ./game
import ./marks { Marks }
import ./paint/guides { Guides }
import ./paint/layout { picture_height, picture_width }
import ./paint/picture

live guides = Guides {
  is_players_turn: game.is_players_turn,
  outcome: game.outcome,
  selected: game.selected,
  aim: marks.aim,
  prospects: coach.prospects,
  endangered: coach.endangered,
  hint: coach.hint,
}

pub view Stage() {
  <div class="stage">
    <canvas role="img" aria-label="The stage" on.mount={await keep_painted(element)}></canvas>
    if ballet.show is none {
      <Marks/>
    } else if ballet.is_curtain_down {
      <button class="primary begin" on.click={ballet.play_or_pause()}>"Begin the ballet"</button>
    }
  </div>
}

fn keep_painted(canvas: HTMLCanvasElement) {
  pen = canvas.get_context("2d") else return
  loop {
    now = await Window.next_frame()

    // Everything that only decorates moves by this clock, so stopping it keeps the picture still.
    seconds = if Window.matches_media("(prefers-reduced-motion: reduce)") {
      0.0
    } else {
      now / 1000.0
    }

    zoom = fit_to_screen(canvas)
    pen.set_transform(zoom, 0, 0, zoom, 0, 0)
    pen.line_cap = :round
    pen.line_join = :round
    match ballet.show {
      some(show) => picture.paint_ballet(pen, show, ballet.playhead, seconds)
      none => picture.paint_game(pen, game.performance, game.playhead, @guides, seconds)
    }
  }
}

// Gives the canvas a pixel for each of the screen's, and returns how many a unit of the picture
// has.
fn fit_to_screen(canvas: HTMLCanvasElement) -> F64 {
  width = (F64(canvas.client_width) * window.device_pixel_ratio).to_int_clamped(1, 2000)
  zoom = F64(width) / picture_width
  height = (picture_height * zoom).to_int_clamped(1, 2000)
  if canvas.width != width or canvas.height != height {
    canvas.width = width
    canvas.height = height
  }

  zoom
}
