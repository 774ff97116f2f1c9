// The canvas, and what a mouse or a finger does on it.
import browser
import extra/gestures
import ./geometry/plane { Point, origin }
import ./picture
import ./viewpoint

var pointers = gestures.Pointers.new()
var flick = gestures.Flick.new()

// Converts pixels from the canvas's corner to a point of the disk.
fn in_disk(x: F64, y: F64, event: PointerEvent) -> Point {
  Point { x, y } * (2.0 / event.width) - 1.0
}

fn press(event: PointerEvent) {
  if event.button != 0 { return }
  @pointers.press(event)
  @flick = gestures.Flick.new()
  if viewpoint.camera.is_coasting() { viewpoint.stop() }
}

fn move(event: PointerEvent) {
  motion = @pointers.move(event) else return
  @flick.add(motion, event.time_stamp)
  start = in_disk(motion.x - motion.dx, motion.y - motion.dy, event)
  viewpoint.drag(start, in_disk(motion.x, motion.y, event))
}

fn lift(event: PointerEvent) {
  if @pointers.count() == 0 { return }
  @pointers.lift(event)
  if @pointers.count() == 0 and @flick.speed(event.time_stamp) is some((x, y)) {
    viewpoint.fling(Point { x, y } * (2000.0 / event.width))
  }
}

// With Ctrl or Command, the wheel is left to zoom the page.
fn roll(event: PointerEvent) {
  if event.ctrl or event.meta { return }
  event.prevent_default()
  motion = gestures.wheel(event)
  viewpoint.drag(origin, Point { x: motion.dx, y: motion.dy } * (2.0 / event.width))
}

pub view PondView() {
  <div class="basin">
    <canvas
      id="pond"
      role="img"
      aria-label="The pond"
      on.mount={picture.watch_size(element)}
      on.pointerdown={press(event)}
      on.pointermove={move(event)}
      on.pointerup={lift(event)}
      on.pointercancel={@pointers.cancel(event)}
      on.wheel={roll(event)}
    ></canvas>
  </div>
}
