// Why a press on the pond may ask nothing. To ask a tile, it has to get past each of these in turn.
//
// 1. double_press.stet drops the rest of a double press that opened or closed a dialog, before the
//    pond hears of it.
// 2. pond_view.stet ignores any button but the main one, and has extra/gestures tell a tap from a
//    drag.
// 3. `tap_counts`, below, drops a tap that the player may not have meant.
// 4. `Dial.read_tap` takes a tap on the rim, the bank or a small tile to mean something else.
// 5. `game.ask` asks nothing twice, or once the hunt is over, or if a run's move can't be saved.
import browser
import extra/gestures
import ./graphics
import ./viewpoint

var taps = gestures.Taps.new()
var landed_on_blank = false
var landed_on_moving_water = false

// Whether the latest finger to land joined another, anywhere on the page.
var is_pinch = false

// Call this once for each tap, as it lifts.
pub fn tap_counts(lift: PointerEvent) -> Bool {
  // The pond couldn't be seen as it landed, or as it lifted.
  if @landed_on_blank or was_on_blank(lift) { return false }

  // Another finger was on the page with it.
  if lift.touch and @is_pinch { return false }

  // The first of two taps may have moved the view already, if it doesn't glide. `is_double` also
  // remembers this tap, so the order matters: one that's dropped above is never the first of two.
  if @taps.is_double(lift) { return false }

  // It may have found a tile that nobody meant.
  if @landed_on_moving_water { return false }

  true
}

// Call this as a press lands, before it stops the water.
pub fn note_landing(press: PointerEvent) {
  @landed_on_blank = was_on_blank(press)
  @landed_on_moving_water = viewpoint.camera.is_moving()
}

// The page may be frozen until the canvases are back, and only then hear of a press on the blank.
fn was_on_blank(event: PointerEvent) -> Bool {
  graphics.is_lost or event.time_stamp < graphics.restored_at_ms
}

// Pointer events would miss a finger that's scrolling, since the browser cancels its pointer.
pub fn watch_fingers() {
  window.on_touchstart(event => @is_pinch = event.touches.size > 1, capture: true, passive: true)
}
