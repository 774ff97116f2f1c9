// A pond, as the rules see it: numbered tiles, and which of them are neighbors. Nothing here knows
// where a tile is drawn, so no movement of the view can change a tile or a distance.

// Tiles are numbered from 0, in the order that they were laid.
pub type Tile = Int

pub type Pond { pub readonly neighbors: List<List<Tile>> }
  claim @neighbors.size > 0
  // A step stays within the pond, and can be taken back.
  claim every tile, around in @neighbors {
    every other in around { 0 <= other < @neighbors.size and @neighbors[other].has(tile) }
  }
  // Each tile was laid against an earlier one, so the pond is all in one piece.
  claim every tile in 1..@neighbors.size {
    any other in @neighbors[tile] { other < tile }
  }

// A pond of one tile.
pub fn Pond.new() -> Pond {
  claim result.size() == 1 and result.neighbors[0].is_empty()

  Pond { neighbors: [[]] }
}

pub fn Pond.size(self) -> Size { @neighbors.size }

pub fn Pond.has(self, tile: Tile) -> Bool { 0 <= tile < @neighbors.size }

// Adds a tile, whose neighbors so far are `touching`.
pub fn Pond.lay_tile(edit self, touching: [Tile]) {
  require not touching.is_empty() and touching.all(other => @has(other))
  claim @size() == old @size() + 1 and @neighbors[old @size()] == touching

  // The tiles that it touches gain it as a neighbor, and no other step is added or lost.
  claim every earlier, around in old @neighbors {
    every other: Tile {
      @neighbors[earlier].has(other)
        == (around.has(other) or (other == old @size() and touching.has(earlier)))
    }
  }

  tile = @neighbors.size
  for other in touching { @neighbors[other].push(tile) }
  @neighbors.push(copy touching)
}

// Whether a swimmer could follow these tiles, one step at a time.
pub spec fn Pond.is_walk(self, walk: [Tile]) -> Bool {
  walk.size > 0
    and (every tile in walk { @has(tile) })
    and (every at in 1..walk.size { @neighbors[walk[at - 1]].has(walk[at]) })
}
