// Keeps the second press of a double click or tap from setting off whatever the first has left at
// that spot. Stet does so only for some, such as those that the browser counts as double.
import browser

const double_press_milliseconds = 300.0
const same_spot_pixels = 10.0

// `control` is none for a press on the background, and `time` is when it was let go.
data Press { control: Element?, x: F64, y: F64, time: F64 }

var last_press: Press? = none

// While a second press is under way, this is the one that it follows.
var first_press: Press? = none

// The control that the last dropped click was meant for.
var missed: Element? = none

// These listeners capture, so they come before every control's own. A slider or a select acts as
// soon as the mouse is down, and not at the click.
pub fn guard() {
  window.on_pointerdown(event => begin(event), capture: true)
  window.on_mousedown(event => if is_stray(event) { drop(event) }, capture: true)
  window.on_click(event => finish(event), capture: true)
}

// A slider also acts as soon as a finger is down. On the window, this listener would delay
// scrolling.
pub fn guard_slider(slider: Element) {
  slider.on_touchstart(event => if is_stray(event) { drop(event) }, passive: false)
}

// For a control whose second press counts even if the first has moved it from under the pointer.
pub fn repeat_if_missed(control: Element, act: fn()) {
  loop {
    await until @missed == control
    @missed = none
    act()
  }
}

fn begin(event: MouseEvent) {
  @first_press = none
  last = @last_press else return
  is_soon = event.time_stamp - last.time <= double_press_milliseconds
  is_near = (event.client_x - last.x).hypot(event.client_y - last.y) <= same_spot_pixels
  if is_soon and is_near { @first_press = last }
}

fn finish(event: MouseEvent) {
  // This click came from a key, and not from a pointer.
  if event.detail == 0 { return }

  var control = control_of(event)
  if is_stray(event) {
    drop(event)
    control = @first_press?.control
    @missed = control
  }

  @last_press = Press { control, x: event.client_x, y: event.client_y, time: event.time_stamp }
  @first_press = none
}

fn is_stray(event: Event) -> Bool {
  @first_press is some(first) and first.control != control_of(event)
}

// A field is one control with its label, and a dialog is one since a press outside closes it.
fn control_of(event: Event) -> Element? {
  target = try event.target_element
  if target.closest("label") is some(label) { return label }
  target.closest("button, input, select, summary, dialog")
}

fn drop(event: Event) {
  event.prevent_default()
  event.stop_immediate_propagation()
}
