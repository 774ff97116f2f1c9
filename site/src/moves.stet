// The things that a player can do, whether by pointer, key or button.
import ./finale
import ./game
import ./geometry/dial { Tap }
import ./rules/pond { Tile }
import ./sound
import ./surface
import ./viewpoint

pub fn ask(tile: Tile) {
  clue = game.ask(tile) else return
  surface.splash(clue)
  sound.play_answer(clue.steps)
  if game.hunt.is_won() { finale.celebrate() }
}

pub fn go_to_clue(tile: Tile) {
  is_route = game.hunt.is_won() and game.hunt.caught_at() != tile
  if is_route { finale.swim_from(tile) } else { viewpoint.visit(tile) }
}

pub fn tap(meaning: Tap) {
  match meaning {
    :ask(tile) => ask(tile)
    :visit(tile) => viewpoint.visit(tile)
    :miss => return
  }
}

pub fn show_lit_tiles() { viewpoint.visit(game.tiling.amid(game.lit_tiles)) }
