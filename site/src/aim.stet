// The tile that the player is considering, and what asking it could reveal.
import ./game
import ./geometry/plane { Point }
import ./rules/distance { steps_from }
import ./rules/forecast
import ./rules/pond { Tile }
import ./runs
import ./viewpoint

// The mouse is over a point of the disk, over a clue in the list, or neither.
pub type Pointing = water(Point) | clue(Tile) | nothing

var pointing = Pointing.nothing

pub fn point(at: Pointing) { @pointing = at }

pub live hovered: Tile? = match @pointing {
  :water(seen) => game.tiling.tile_at(viewpoint.camera.under(seen))
  :clue(asked) => asked
  :nothing => none
}

// Fingers and keys aim by bringing a tile to the middle.
pub live tile = @hovered else viewpoint.destination

// The player has said to ask that tile. app.stet has a claim about which controls may call this.
pub fn confirm() -> Tile { @tile }

pub live clue = game.hunt.clue_at(@tile)

// A question only has a price in a run, and then only if it's a new one.
pub live is_free: Bool? = if runs.shown is some(run) and @clue is none {
  run.is_free(@tile)
} else {
  none
}

pub live outcomes = forecast.outcomes(game.hunt.pond, game.lit_tiles, @tile)
pub live streams = forecast.streams(game.hunt.pond, game.lit_tiles, @tile)

// If the tile has been asked, these are all the tiles that its answer alone would allow.
pub live ring: List<Tile> = if @clue is some(given) {
  steps = steps_from(game.hunt.pond, given.tile)
  List.filled_by(steps.size, other => other).filter(other => steps[other] == given.steps)
} else {
  []
}
