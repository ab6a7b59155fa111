// A clear button over each mark, so that a pointer, a keyboard and a screen reader can all play.
import ./entrances
import ./game
import ./narration { describe_spot }
import ./paint/layout {
  floor_point, picture_height, picture_width, place_of, ring_at, ring_line_width,
}
import ./selection
import ./spot { Spot, Step, all_spots, mark }

// The mark that the pointer or the focus is on.
pub var aim: Spot? = none

var tab_stop = mark("c1")
var drag_start: Spot? = none

pub view Marks() {
  <div role="group" aria-label="Squares" on.pointerleave={leave()} on.pointercancel={leave()}>
    for spot in all_spots key spot.name() { <Mark spot={spot}/> }
  </div>
}

view Mark(spot: Spot) {
  live place = place_of(spot)
  live left = floor_point(@place.column - 0.5, @place.row).x / picture_width * 100.0
  live right = floor_point(@place.column + 0.5, @place.row).x / picture_width * 100.0
  live top = floor_point(@place.column, @place.row + 0.5).y / picture_height * 100.0
  live bottom = floor_point(@place.column, @place.row - 0.5).y / picture_height * 100.0
  live is_target = selection.move_to(spot) is not none or entrances.spots_on_offer.has(spot)
  live verb = if game.entering is none { "Move to" } else { "Enter on" }

  <button
    id="mark-{spot.column}-{spot.row}"
    data-mark={spot.name()}
    class.occupied={game.entering is none and game.position.dancer_on(spot) is not none}
    class.own={selection.own_dancer_on(spot) is not none}
    class.target={@is_target}
    style.left="{@left}%"
    style.top="{@top}%"
    style.width="{@right - @left}%"
    style.height="{@bottom - @top}%"
    aria-label="{if @is_target { "{@verb} " } else { "" }}{describe_spot(game.position, spot)}"
    tabindex={if @tab_stop == spot { 0 } else { -1 }}
    on.click={choose(spot)}
    on.pointerdown={if event.button == 0 { @drag_start = spot }}
    on.pointerenter={point_at(spot)}
    on.pointerup={release_on(spot)}
    on.focus={
      @tab_stop = spot
      @aim = spot
    }
    on.blur={if @aim == spot { @aim = none }}
    on.keydown={move_focus(spot, event)}
  >
    if @is_target {
      ring = ring_at(@place)
      middle = ring.center.y / picture_height * 100.0
      width = (2.0 * ring.reach.x + ring_line_width) / picture_width * 100.0
      height = (2.0 * ring.reach.y + ring_line_width) / picture_height * 100.0
      <span
        class="ring"
        style.top="{(middle - @top) / (@bottom - @top) * 100.0}%"
        style.width="{width / (@right - @left) * 100.0}%"
        style.height="{height / (@bottom - @top) * 100.0}%"
      ></span>
    }
  </button>
}

fn choose(spot: Spot) {
  if game.entering is none { selection.choose(spot) } else { entrances.choose_spot(spot) }
}

fn point_at(spot: Spot) {
  @aim = spot
  start = @drag_start else return
  dragged = selection.own_dancer_on(start) else return
  if start != spot and selection.dancer != dragged { selection.select(dragged) }
}

fn release_on(spot: Spot) {
  start = @drag_start.take() else return
  dragged = selection.own_dancer_on(start) else return
  if start != spot and selection.dancer == dragged { selection.choose(spot) }
}

fn leave() {
  @aim = none
  @drag_start = none
}

fn move_focus(from: Spot, event: KeyEvent) {
  step = match event.key {
    "ArrowLeft" => Step { right: -1, up: 0 }
    "ArrowRight" => Step { right: 1, up: 0 }
    "ArrowUp" => Step { right: 0, up: 1 }
    "ArrowDown" => Step { right: 0, up: -1 }
    else => return
  }

  event.prevent_default()
  if from.after(step) is some(to) { Window.focus("mark-{to.column}-{to.row}") }
}
