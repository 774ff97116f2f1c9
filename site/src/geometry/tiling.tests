import ../rules/distance { steps_from }
import ../rules/hunt { Hunt }
import ./waters { Water }

fn ring_sizes(water: Water) -> List<Int> {
  steps = steps_from(water.tiling().pond, 0)
  List.filled_by(water.rings + 2, ring => steps.count(count => count == ring))
}

// In both tilings, a ring is three times the last one, less the one before that.
expect ring_sizes(:pool) == [1, 7, 21, 56, 0]
expect ring_sizes(:pond) == [1, 7, 21, 56, 147, 0]
expect ring_sizes(:marsh) == [1, 5, 15, 40, 105, 275, 0]
expect ring_sizes(:lake) == [1, 7, 21, 56, 147, 385, 1008, 0]

test "two tiles are neighbors just if they lie side by side, and none overlap" {
  set_time_limit(120s)
  tiling = each(Water.all).tiling()
  stride = tiling.shape.stride()
  for tile, center in tiling.centers {
    var touching = List<Tile>()
    for other, other_center in tiling.centers {
      gap = plane.distance(center, other_center)
      if other == tile or gap > stride + 0.0001 { continue }
      expect gap.is_near(stride, 0.0001)
      touching.push(other)
    }

    expect tiling.pond.neighbors[tile].sorted() == touching
  }
}

test "no center is so near a line of the grid that a browser's rounding could move it across" {
  for center in each(Water.all).tiling().centers {
    for position in [stretched(center).x, stretched(center).y] {
      expect (position - position.round()).abs() < 0.49999
    }
  }
}

test "a tile reaches to its corners" {
  tiling = each(Water.pool, Water.marsh).tiling()
  shape = tiling.shape
  for tile, frame in tiling.frames {
    for side in 0..shape.sides {
      corner = shape.bearing(F64(side) + 0.5)
      expect tiling.tile_at(frame.apply(plane.outward(shape.reach() - 0.01, corner))) == tile
      expect tiling.tile_at(frame.apply(plane.outward(shape.reach() + 0.01, corner))) != tile
    }
  }
}

test "there's no tile on the bank, or outside the disk" {
  tiling = Water.pool.tiling()
  expect tiling.tile_at(plane.outward(4.5, 1.0)) is none
  expect tiling.tile_at(Point { x: 1.0 }) is none
  expect tiling.tile_at(Point { x: 1.0, y: -1.0 }) is none
}

test "the tile amid a ring is the one that it surrounds" {
  tiling = Water.lake.tiling()
  expect tiling.amid(tiling.pond.neighbors[300]) == 300
  expect tiling.amid([1624]) == 1624
}

// Drawn numbers are mostly small, which puts the fish near the shore and the questions far from it.
test "at each stage of a hunt, a lit tile is within two steps of the lookout" (
  fish: u16,
  questions: List<u16>,
) {
  set_time_limit(120s)
  tiling = each(Water.all).tiling()
  size = tiling.pond.size()
  var hunt = Hunt(tiling.pond, size - 1 - Int(fish) % size)
  for question in questions {
    _ = hunt.ask(Int(question) % size)
    steps = steps_from(tiling.pond, tiling.lookout(hunt.lit_tiles()))
    expect hunt.lit_tiles().any(tile => steps[tile] <= 2)
  }
}
