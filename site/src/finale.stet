// Once the fish is caught, the view glides to it along a shortest route.
import ./game
import ./rules/distance
import ./rules/pond { Tile }
import ./viewpoint

var start: Tile = 0

pub live route: List<Tile> = match game.hunt.caught_at() {
  some(fish) => distance.route(game.hunt.pond, @start, fish)
  none => []
}

// The route begins at the first question. If that was a lucky guess, it begins in the pond's
// middle.
pub fn celebrate() {
  @start = if game.hunt.clues.size > 1 { game.hunt.clues[0].tile } else { 0 }
  viewpoint.tour(@route, pause: 1.1)
}

pub fn swim_from(tile: Tile) {
  @start = tile
  swim_again()
}

pub fn swim_again() { viewpoint.tour(@route) }
