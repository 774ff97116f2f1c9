// Where the player is looking.
import ./game
import ./geometry/camera { Camera }
import ./geometry/plane { Point }
import ./rules/pond { Tile }

pub var camera = Camera()
pub live middle_tile = game.tiling.nearest(@camera.middle())

// The tile that the view is at, or is gliding to.
pub live destination = game.tiling.nearest(@camera.destination())

pub fn drag(start: Point, end: Point) { @camera.drag(game.tiling, start, end) }

pub fn fling(velocity: Point) {
  if not prefers_stillness() { @camera.fling(velocity) }
}

pub fn stop() { @camera.stop() }

pub fn step(direction: Point) { @camera.step(game.tiling, direction) }

pub fn reset() { @camera = Camera() }

pub fn visit(tile: Tile) { @camera.glide_to(game.tiling.centers[tile]) }

pub fn tour(route: [Tile], pause: F64 = 0.0) {
  @camera.tour(route.map(tile => game.tiling.centers[tile]), pause)
}

pub fn prefers_stillness() -> Bool { Window.matches_media("(prefers-reduced-motion: reduce)") }

task move_camera {
  run while @camera.is_moving()

  var last_frame = await Window.next_frame()
  loop {
    now = await Window.next_frame()

    // A hidden tab gets no frames, so a long gap counts as a short one. For someone who prefers
    // stillness, an hour passes, which finishes any glide at once.
    seconds = if prefers_stillness() { 3600.0 } else { min(now - last_frame, 100.0) / 1000.0 }
    @camera.advance(game.tiling, seconds)
    last_frame = now
  }
}
