// Paints the pond whenever something in it changes, and rests otherwise.
import browser
import ./aim
import ./finale
import ./game
import ./geometry/dial { Dial }
import ./graphics
import ./heat { heat_of }
import ./paint/bank
import ./paint/brush { Brush }
import ./paint/clues
import ./paint/guides
import ./paint/rim
import ./paint/trail
import ./paint/water
import ./viewpoint

// The canvas's width in CSS pixels, and in the screen's own.
var width = 0.0
pub var pixels = 0

pub live dial = Dial { width: @width }

live bank_patch = game.water.bank_patch()

// Every canvas has to be painted afresh when this changes.
pub live canvas_state = (@width, @pixels, graphics.times_restored)

pub fn watch_size(canvas: HTMLCanvasElement) {
  ResizeObserver(_ => measure(canvas)).observe(canvas)

  // Moving to another screen, or zooming, can change the pixels and leave the width alone.
  window.on_resize(_ => measure(canvas))
}

fn measure(canvas: HTMLCanvasElement) {
  @width = canvas.get_bounding_client_rect().width
  @pixels = (@width * window.device_pixel_ratio).round().to_int_clamped(0, 2400)
}

task repaint {
  run while @pixels > 0
  restart on @canvas_state, game.hunt, aim.tile, finale.route, viewpoint.camera.lens

  paint(wipe(document.element("canvas#pond")) else return)
}

// Clears a canvas, gives it the right size, and returns a brush for it.
pub fn wipe(canvas: HTMLCanvasElement) -> Brush? {
  if canvas.width != @pixels or canvas.height != @pixels {
    canvas.width = @pixels
    canvas.height = @pixels
  }

  pen = try canvas.get_context("2d")
  zoom = F64(@pixels) / @width
  half = @width / 2.0
  pen.set_transform(zoom, 0, 0, zoom, half * zoom, half * zoom)
  pen.clear_rect(-half, -half, @width, @width)

  // On a GPU, Chromium can lose a frame that only clears, and keep the last one. So this paints a
  // dot in a corner, which the style sheet rounds off.
  pen.fill_style = "black"
  pen.fill_rect(-half, -half, 1, 1)

  pen.line_cap = :round
  pen.line_join = :round
  Brush { pen, lens: viewpoint.camera.lens, radius: @dial.radius() }
}

fn paint(brush: Brush) {
  bank.paint_bank(brush, game.tiling, @bank_patch)
  water.paint_water(brush, game.tiling, game.hunt.lit)
  if game.is_over {
    trail.paint_trail(brush, game.tiling, finale.route)
  } else {
    paint_guides(brush)
  }

  clues.paint_clues(brush, game.tiling, game.hunt.clues)
  rim.paint_rim(brush, @dial.rim())
  rim.paint_lamps(brush, @dial.rim(), game.tiling, game.lit_tiles)
  rim.paint_far_clues(brush, @dial.rim_pads(game.tiling, viewpoint.camera, game.hunt.clues))
}

fn paint_guides(brush: Brush) {
  if aim.clue is some(clue) {
    guides.outline_tiles(brush, game.tiling, aim.ring, "{heat_of(clue.steps).color}")
  } else {
    guides.paint_streams(brush, game.tiling, aim.streams, game.lit_tiles.size)
  }

  guides.outline_tiles(brush, game.tiling, [aim.tile], "white")
}
