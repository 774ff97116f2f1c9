// Once the fish is caught or has got away, the view glides to it along a shortest route.
import ./game
import ./rules/distance
import ./rules/pond { Tile }
import ./viewpoint

// The clue that the player has picked to start the route from.
var picked: Tile? = none

// Otherwise it's the first question, or the pond's middle if that question was a lucky guess.
live start = @picked else (if game.hunt.clues.size > 1 { game.hunt.clues[0].tile } else { 0 })

pub live route: List<Tile> = match game.fish {
  some(fish) => distance.route(game.hunt.pond, @start, fish)
  none => []
}

// The pause gives the player a moment to see the fish.
pub fn celebrate() { viewpoint.tour(@route, pause: 1.1) }

pub fn swim_from(tile: Tile) {
  @picked = tile
  swim_again()
}

pub fn swim_again() { viewpoint.tour(@route) }

pub fn reset() { @picked = none }
