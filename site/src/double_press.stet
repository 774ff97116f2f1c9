// Once a press has opened or closed a dialog, the rest of its double or triple press would land on
// something that the player hasn't seen. So they're dropped, before any handler hears of them.
// Stet's own check doesn't cover the canvas, and ends half a second after the first press.
import browser
import ./geometry/plane { Point }

// A press repeats the last one if it's this soon after that lifted, and this near to it.
const longest_gap = 600ms
const widest_drift_pixels = 48.0

var recent_lift: Point? = none
var is_repeat = false

// The dialog that was open for the first of these presses.
var first_dialog: Element? = none

pub fn watch() {
  window.on_pointerdown(event => press(event), capture: true)
  window.on_pointerup(event => lift(spot_of(event)), capture: true)
  window.on_mousedown(event => drop_if_stray(event), capture: true)
  window.on_click(event => drop_if_stray(event), capture: true)
}

fn press(event: MouseEvent) {
  @is_repeat =
    @recent_lift is some(spot) and (spot_of(event) - spot).length() <= widest_drift_pixels
  if not @is_repeat { @first_dialog = dialog_of(event) }
  if is_stray(event) { event.stop_propagation() }
}

action lift(spot: Point) {
  restart if running

  @recent_lift = spot

  // A slow phone that's laying the lake hears of the next press late. One long sleep could be over
  // by then, but a busy spell only uses up one of these.
  for _ in 0..6 { await sleep(longest_gap / 6) }
  @recent_lift = none
}

// Left to the browser, it would still move the focus or select a word.
fn drop_if_stray(event: MouseEvent) {
  is_by_key = event.detail == 0
  if is_by_key or not is_stray(event) { return }
  event.prevent_default()
  event.stop_propagation()
}

fn is_stray(event: MouseEvent) -> Bool { @is_repeat and dialog_of(event) != @first_dialog }

fn spot_of(event: MouseEvent) -> Point { Point { x: event.client_x, y: event.client_y } }

// A press beside a dialog is on its backdrop, which counts as part of it.
fn dialog_of(event: MouseEvent) -> Element? { event.target_element?.closest("dialog") }
