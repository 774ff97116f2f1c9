// The canvas, and what a mouse or a finger does on it. presses.stet has every reason why a press
// may ask nothing, including the dialogs' guard in double_press.stet.
import browser
import extra/gestures
import ./aim
import ./game
import ./geometry/dial { Tap, Tool }
import ./geometry/plane { Point, origin }
import ./graphics
import ./moves
import ./picture
import ./presses
import ./surface { Surface }
import ./viewpoint
import ./wording { name_of }

var pointers = gestures.Pointers.new()
var flick = gestures.Flick.new()

fn press(event: PointerEvent) {
  if event.button != 0 { return }
  @pointers.press(event)
  @flick = gestures.Flick.new()
  presses.note_landing(event)
  if viewpoint.camera.is_coasting() { viewpoint.stop() }
}

fn move(event: PointerEvent) {
  if not event.touch { aim.point(:water(picture.dial.in_disk(event.x, event.y))) }
  motion = @pointers.move(event) else return
  @flick.add(motion, event.time_stamp)
  start = picture.dial.in_disk(motion.x - motion.dx, motion.y - motion.dy)
  viewpoint.drag(start, picture.dial.in_disk(motion.x, motion.y))
}

fn lift(event: PointerEvent) {
  if @pointers.count() == 0 { return }
  if @pointers.lift(event) {
    if presses.tap_counts(event) { moves.tap(meaning_of(event)) }
  } else if @pointers.count() == 0 and @flick.speed(event.time_stamp) is some((x, y)) {
    viewpoint.fling(Point { x, y } * 1000.0 / picture.dial.radius())
  }
}

fn meaning_of(event: PointerEvent) -> Tap {
  point = picture.dial.in_disk(event.x, event.y)
  tool = if event.touch { Tool.finger } else { Tool.mouse }
  picture.dial.read_tap(game.tiling, viewpoint.camera, point, tool, game.lit_tiles, game.hunt.clues)
}

// With Ctrl or Command, the wheel is left to zoom the page.
fn roll(event: PointerEvent) {
  if event.ctrl or event.meta { return }
  event.prevent_default()
  motion = gestures.wheel(event)
  viewpoint.drag(origin, Point { x: motion.dx, y: motion.dy } / picture.dial.radius())
}

// This takes the event so that no handler but a key's can call it.
fn ask_by_key(_event: KeyEvent) { moves.ask(aim.confirm()) }

pub view PondView() {
  <div class="basin" on.mount={presses.watch_fingers()}>
    <canvas
      id="pond"
      class.aiming={aim.hovered is not none}
      role="application"
      tabindex="0"
      aria-label="The pond, with {name_of(viewpoint.middle_tile)} in the middle"
      on.mount={
        picture.watch_size(element)
        graphics.watch(element)
      }
      on.pointerdown={press(event)}
      on.pointermove={move(event)}
      on.pointerup={lift(event)}
      on.pointercancel={@pointers.cancel(event)}
      on.pointerleave={aim.point(:nothing)}
      on.keydown.enter={if not event.repeat { ask_by_key(event) }}
      on.keydown.space.prevent={if not event.repeat { ask_by_key(event) }}
      on.wheel={roll(event)}
    ></canvas>
    <Surface/>
  </div>
}
