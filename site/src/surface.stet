// What moves by itself. It has a clear canvas of its own, so that the tiles needn't be repainted.
import browser
import ./game
import ./paint/brush { Brush }
import ./paint/fish { paint_fish }
import ./picture
import ./viewpoint

var seconds = 0.0

task keep_time {
  run while game.hunt.is_won()

  if viewpoint.prefers_stillness() { return }
  loop { @seconds = (await Window.next_frame()) / 1000.0 }
}

task repaint {
  run while picture.pixels > 0
  restart on picture.dial, picture.pixels, game.hunt, viewpoint.camera.lens, @seconds

  paint(picture.wipe(document.element("canvas#surface")) else return)
}

fn paint(brush: Brush) {
  if game.hunt.caught_at() is some(tile) {
    paint_fish(brush, brush.circle_around(game.tiling.centers[tile], 0.55), @seconds)
  }
}

pub view Surface() { <canvas id="surface" aria-hidden="true"></canvas> }
