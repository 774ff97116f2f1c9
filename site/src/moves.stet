// The things that a player can do, whether by pointer, key or button.
import ./game
import ./geometry/dial { Tap }
import ./rules/pond { Tile }
import ./viewpoint

pub fn ask(tile: Tile) { _ = game.ask(tile) }

pub fn tap(meaning: Tap) {
  match meaning {
    :ask(tile) => ask(tile)
    :visit(tile) => viewpoint.visit(tile)
    :miss => return
  }
}

pub fn show_lit_tiles() { viewpoint.visit(game.tiling.amid(game.lit_tiles)) }
