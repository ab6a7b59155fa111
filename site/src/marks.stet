// A clear button over each mark, so that a pointer, a keyboard and a screen reader can all play.
import ./entrances
import ./game
import ./narration { describe_spot }
import ./paint/layout {
  Area, Place, place_of, point, ring_at, ring_line_width, square_at, whole_picture,
}
import ./selection
import ./spot { Spot, Step, all_spots, mark }

// The mark that the pointer or the focus is on.
pub var aim: Spot? = none

var tab_stop = mark("c1")
var drag_start: Spot? = none

pub view Marks() {
  <div role="group" aria-label="Squares" on.pointerleave={leave()} on.pointercancel={leave()}>
    for spot in all_spots key spot.name() { <Mark spot={spot}/> }
  </div>
}

view Mark(spot: Spot) {
  live box = square_at(place_of(spot)).in_percent_of(whole_picture)
  live is_target = selection.move_to(spot) is not none or entrances.spots_on_offer.has(spot)
  live verb = if game.entering is none { "Move to" } else { "Enter on" }

  <button
    id="mark-{spot.column}-{spot.row}"
    data-mark={spot.name()}
    class.occupied={game.entering is none and game.position.dancer_on(spot) is not none}
    class.own={selection.own_dancer_on(spot) is not none}
    class.target={@is_target}
    style.left="{@box.corner().x}%"
    style.top="{@box.corner().y}%"
    style.width="{@box.size().x}%"
    style.height="{@box.size().y}%"
    aria-label="{if @is_target { "{@verb} " } else { "" }}{describe_spot(game.position, spot)}"
    tabindex={if @tab_stop == spot { 0 } else { -1 }}
    on.click={choose(spot)}
    on.pointerdown={if event.button == 0 { @drag_start = spot }}
    on.pointerenter={point_at(spot)}
    on.pointerup={release_on(spot)}
    on.focus={
      @tab_stop = spot
      @aim = spot
    }
    on.blur={if @aim == spot { @aim = none }}
    on.keydown={move_focus(spot, event)}
  >
    if @is_target { <Ring place={place_of(spot)}/> }
  </button>
}

// This lies over the painted ring, out to the edge of its line, and takes the presses there.
view Ring(place: Place) {
  ring = ring_at(place)
  outline = Area { ..ring, reach: ring.reach + point(ring_line_width, ring_line_width) * 0.5 }
  box = outline.in_percent_of(square_at(place))

  <span
    class="ring"
    style.top="{box.center.y}%"
    style.width="{box.size().x}%"
    style.height="{box.size().y}%"
  ></span>
}

fn choose(spot: Spot) {
  if game.entering is none { selection.choose(spot) } else { entrances.choose_spot(spot) }
}

fn point_at(spot: Spot) {
  @aim = spot
  start = @drag_start else return
  dragged = selection.own_dancer_on(start) else return
  if start != spot and selection.dancer != dragged { selection.select(dragged) }
}

fn release_on(spot: Spot) {
  start = @drag_start.take() else return
  dragged = selection.own_dancer_on(start) else return
  if start != spot and selection.dancer == dragged { selection.choose(spot) }
}

fn leave() {
  @aim = none
  @drag_start = none
}

fn move_focus(from: Spot, event: KeyEvent) {
  step = match event.key {
    "ArrowLeft" => Step { right: -1, up: 0 }
    "ArrowRight" => Step { right: 1, up: 0 }
    "ArrowUp" => Step { right: 0, up: 1 }
    "ArrowDown" => Step { right: 0, up: -1 }
    else => return
  }

  event.prevent_default()
  if from.after(step) is some(to) { Window.focus("mark-{to.column}-{to.row}") }
}
