// Lays regular tiles in rings around a first one, and remembers where each of them lies.
import math { pi, tau }
import ../rules/distance { steps_from }
import ../rules/pond { Pond, Tile }
import ./plane { Isometry, Point, origin }

// Tiles have this many `sides`, and `meeting` of them share each corner. On a flat floor they
// wouldn't fit, and it's the surplus that curves the pond.
pub data Shape { sides: Int, meeting: Int } where (sides - 2) * (meeting - 2) > 4

// The distance between the centers of two neighbors.
pub fn Shape.stride(self) -> F64 {
  2.0 * ((pi / F64(@meeting)).cos() / (pi / F64(@sides)).sin()).acosh()
}

// The distance from a tile's center to its corners.
pub fn Shape.reach(self) -> F64 {
  (1.0 / ((pi / F64(@sides)).tan() * (pi / F64(@meeting)).tan())).acosh()
}

// The direction of a side from a tile's center. The corners are at the halves.
pub fn Shape.bearing(self, side: F64) -> F64 { side * tau / F64(@sides) }

// For each side, the movement that takes the first tile onto its neighbor there.
fn Shape.crossings(self) -> List<Isometry> {
  across = plane.shift(plane.outward(@stride(), 0.0)).after(plane.turn(pi))
  List.filled_by(@sides, side => plane.turn(@bearing(F64(side))).after(across))
}

pub type Tiling {
  pub readonly shape: Shape,
  pub readonly pond: Pond,
  // For each tile, the movement that takes the first tile onto it.
  pub readonly frames: List<Isometry>,
  pub readonly centers: List<Point>,
}

pub fn Tiling.new(shape: Shape, rings: Int) -> Tiling {
  var tiling = Tiling { shape, pond: Pond(), frames: [plane.unmoved], centers: [origin] }
  var laid = Map<(Int, Int), Tile>()
  laid[plot_of(plane.unmoved)] = 0
  crossings = shape.crossings()
  var ring_start = 0
  for _ in 0..rings {
    ring_end = tiling.frames.size
    for tile in ring_start..ring_end {
      for crossing in crossings {
        frame = tiling.frames[tile].after(crossing)
        if laid.has(plot_of(frame)) { continue }
        laid[plot_of(frame)] = tiling.frames.size
        tiling.lay(frame, crossings.filter_map(next => laid.get(plot_of(frame.after(next)))))
      }
    }

    ring_start = ring_end
  }

  tiling
}

fn Tiling.lay(edit self, frame: Isometry, touching: [Tile]) {
  @pond.lay_tile(touching)
  @frames.push(frame)
  @centers.push(frame.apply(origin))
}

// A tile is reached by several routes, whose rounding errors differ, so it's known by the square of
// a grid that its center falls in.
fn plot_of(frame: Isometry) -> (Int, Int) {
  center = stretched(frame.apply(origin))
  (center.x.round().to_int_clamped(), center.y.round().to_int_clamped())
}

// This undoes the crowding at the rim, and leaves any two centers at least two units apart.
fn stretched(point: Point) -> Point { point * (4.0 / point.scale()) }

// The tile whose center is nearest to `point`, which may be on the bank.
pub fn Tiling.nearest(self, point: Point) -> Tile {
  var best = 0, least = F64.infinity()
  for tile, center in @centers {
    // This grows with the distance, and is much cheaper.
    gap = (center - point).square() / center.scale()
    if gap < least {
      best = tile
      least = gap
    }
  }

  best
}

// The tile that `point` is in, or none if it's on the bank or outside the disk.
pub fn Tiling.tile_at(self, point: Point) -> Tile? {
  if point.length() >= 1.0 { return none }
  tile = @nearest(point)
  gap = plane.distance(point, @centers[tile])
  around = @shape.crossings().map(crossing => @frames[tile].after(crossing).apply(origin))

  // The slack keeps a point on the line between two tiles from belonging to neither.
  if around.all(center => gap <= plane.distance(point, center) + 0.000001) { tile } else { none }
}

// Where to go to see these tiles. Their balance point shows the most of them, unless they're all so
// far from it that they look too small.
pub fn Tiling.lookout(self, tiles: [Tile]) -> Tile {
  require not tiles.is_empty() and tiles.all(tile => @pond.has(tile))
  spec away = steps_from(@pond, @amid(tiles))
  claim if tiles.any(tile => away[tile] <= 2) {
    result == @amid(tiles)
  } else {
    tiles.has(result)
      and (every tile in tiles {
        away[result] < away[tile] or (away[result] == away[tile] and result <= tile)
      })
  }

  // Nobody is left looking at dark water.
  claim @pond.has(result) and (any tile in tiles { steps_from(@pond, result)[tile] <= 2 })

  balance = @amid(tiles)
  steps = steps_from(@pond, balance)
  closest = tiles.min_by(tile => (steps[tile], tile)) else panic("there are tiles")
  if steps[closest] <= 2 { balance } else { closest }
}

// The tile at the balance point of these ones.
fn Tiling.amid(self, tiles: [Tile]) -> Tile {
  require not tiles.is_empty()

  // Points can be averaged once they're lifted onto the hyperboloid that the disk is a map of.
  var across = origin, height = 0.0
  for tile in tiles {
    center = @centers[tile]
    across += center * (2.0 / center.scale())
    height += 2.0 / center.scale() - 1.0
  }

  @nearest(across / (height + (height * height - across.square()).sqrt()))
}
