// The canvas, and what a mouse or a finger does on it.
import browser
import extra/gestures
import ./game
import ./geometry/plane { Point, origin }
import ./picture
import ./viewpoint

var pointers = gestures.Pointers.new()
var flick = gestures.Flick.new()

// A press on moving water isn't a question, since it may land on a tile that nobody meant.
var was_moving = false

// Converts pixels from the canvas's corner to a point of the disk.
fn in_disk(x: F64, y: F64, event: PointerEvent) -> Point {
  Point { x, y } * (2.0 / event.width) - 1.0
}

fn press(event: PointerEvent) {
  if event.button != 0 { return }
  @pointers.press(event)
  @flick = gestures.Flick.new()
  @was_moving = viewpoint.camera.is_moving()
  if viewpoint.camera.is_coasting() { viewpoint.stop() }
}

fn move(event: PointerEvent) {
  motion = @pointers.move(event) else return
  @flick.add(motion, event.time_stamp)
  start = in_disk(motion.x - motion.dx, motion.y - motion.dy, event)
  viewpoint.drag(start, in_disk(motion.x, motion.y, event))
}

fn lift(event: PointerEvent) {
  if @pointers.count() == 0 { return }
  if @pointers.lift(event) {
    tap(in_disk(event.x, event.y, event))
  } else if @pointers.count() == 0 and @flick.speed(event.time_stamp) is some((x, y)) {
    viewpoint.fling(Point { x, y } * (2000.0 / event.width))
  }
}

fn tap(point: Point) {
  if @was_moving { return }
  if game.tiling.tile_at(viewpoint.camera.under(point)) is some(tile) { _ = game.ask(tile) }
}

// With Ctrl or Command, the wheel is left to zoom the page.
fn roll(event: PointerEvent) {
  if event.ctrl or event.meta { return }
  event.prevent_default()
  motion = gestures.wheel(event)
  viewpoint.drag(origin, Point { x: motion.dx, y: motion.dy } * (2.0 / event.width))
}

pub view PondView() {
  <div class="basin">
    <canvas
      id="pond"
      role="img"
      aria-label="The pond"
      on.mount={picture.watch_size(element)}
      on.pointerdown={press(event)}
      on.pointermove={move(event)}
      on.pointerup={lift(event)}
      on.pointercancel={@pointers.cancel(event)}
      on.wheel={roll(event)}
    ></canvas>
  </div>
}
