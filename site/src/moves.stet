// What a player can do in the hunt that's shown, whether by pointer, key or button: ask a tile, or
// go to one.
import widgets/toasts
import ./aim
import ./finale
import ./game
import ./geometry/dial { Tap }
import ./geometry/tiling { Tiling }
import ./rivalry
import ./rules/heron
import ./rules/pond { Tile }
import ./runs
import ./sound
import ./surface
import ./viewpoint

pub fn ask(tile: Tile) {
  clue = game.ask(tile) else return
  surface.splash(clue)
  sound.play_answer(clue.steps)
  if game.hunt.is_won() and runs.shown is none { rivalry.record_catch() }
  if game.is_over { finale.celebrate() }
}

// The next question is about this tile, and not whichever one slides under a resting mouse.
fn visit(tile: Tile) {
  aim.point(:nothing)
  viewpoint.visit(tile)
}

pub fn go_to_clue(tile: Tile) {
  is_route = game.is_over and game.fish != tile
  if is_route { finale.swim_from(tile) } else { visit(tile) }
}

pub fn tap(meaning: Tap) {
  match meaning {
    :ask(tile) => ask(tile)
    :visit(tile) => visit(tile)
    :bank => toasts.show("That's the bank. The fish stays in the water.", duration: 3s)
    :rim => return
  }
}

pub fn show_lit_tiles() {
  claim before visit(tile) { Tiling.lookout returned tile }

  visit(game.tiling.lookout(game.lit_tiles))
}

pub fn show_hint() { visit(heron.choice(game.hunt.pond, game.lit_tiles)) }
