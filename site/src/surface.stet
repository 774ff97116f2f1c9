// What moves by itself. It has a clear canvas of its own, so that the tiles needn't be repainted.
import browser
import ./game
import ./graphics
import ./paint/brush { Brush }
import ./paint/fish { paint_fish }
import ./paint/ripple { Ripple, paint_ripple }
import ./picture
import ./rules/distance { steps_from }
import ./rules/hunt { Clue }
import ./viewpoint

var seconds = 0.0
var ripple: Ripple? = none

pub fn splash(clue: Clue) {
  if viewpoint.prefers_stillness() { return }
  @ripple = Ripple { steps: steps_from(game.hunt.pond, clue.tile), answer: clue.steps }
}

pub fn reset() { @ripple = none }

task keep_time {
  run while game.is_over or @ripple is not none

  var last_frame = await Window.next_frame()
  loop {
    now = await Window.next_frame()
    advance((now - last_frame) / 1000.0)
    last_frame = now
  }
}

fn advance(elapsed: F64) {
  if not viewpoint.prefers_stillness() { @seconds += elapsed }
  if edit @ripple is some(spreading) { spreading.age += elapsed }
  if @ripple?.is_spent() == true { @ripple = none }
}

task repaint {
  run while picture.pixels > 0
  restart on picture.canvas_state, game.hunt, viewpoint.camera.lens, @seconds, @ripple

  paint(picture.wipe(document.element("canvas#surface")) else return)
}

fn paint(brush: Brush) {
  if @ripple is some(ripple) { paint_ripple(brush, game.tiling, ripple) }
  if game.fish is some(tile) {
    paint_fish(brush, brush.circle_around(game.tiling.centers[tile], 0.55), @seconds)
  }
}

pub view Surface() {
  <canvas id="surface" aria-hidden="true" on.mount={graphics.watch(element)}></canvas>
}
