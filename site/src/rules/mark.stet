// The mark that a question has to beat to be free. Nothing here is given the hunt, so a price
// depends only on the answers so far, and says nothing about which lit tile has the fish.
import ./forecast { average_left, outcomes }
import ./heron
import ./pond { Pond, Tile }

// The chart's average for the tile that the heron would hint at.
pub fn mark_of(pond: Pond, lit: [Tile]) -> F64 {
  require not lit.is_empty() and lit.all(tile => pond.has(tile))

  average_left(outcomes(pond, lit, heron.choice(pond, lit)))
}

// Both averages are whole numbers over the count of lit tiles, so a tie is exact, and doesn't beat
// the mark.
pub fn beats(pond: Pond, lit: [Tile], tile: Tile, mark: F64) -> Bool {
  require pond.has(tile) and lit.all(other => pond.has(other))

  average_left(outcomes(pond, lit, tile)) < mark
}

// This counts the steps from every tile of the pond, which is too slow for the page's own thread.
pub fn count_beating(pond: Pond, lit: [Tile], mark: F64) -> Int {
  require lit.all(tile => pond.has(tile))
  claim result == range_list(0, pond.size()).count(tile => beats(pond, lit, tile, mark))

  List.filled_by(pond.size(), tile => tile).count(tile => beats(pond, lit, tile, mark))
}
