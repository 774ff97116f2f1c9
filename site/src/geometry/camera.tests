import ../rules/distance { route }
import ./waters { Water }

type Gesture = drag(i8, i8, i8, i8) | fling(i8, i8) | glide(u8) | wait(u8)

// These reach a little beyond the disk, as a pointer can.
fn seen(x: i8, y: i8) -> Point { Point { x: F64(x), y: F64(y) } / 100.0 }

fn play(edit camera: Camera, tiling: Tiling, gesture: Gesture) {
  match gesture {
    :drag(x, y, to_x, to_y) => camera.drag(tiling, seen(x, y), seen(to_x, to_y))
    :fling(x, y) => camera.fling(seen(x, y) * 10.0)
    :glide(pick) => camera.glide_to(tiling.centers[Int(pick) % tiling.centers.size])
    :wait(hundredths) => camera.advance(tiling, F64(hundredths) / 100.0)
  }
}

fn expect_tiles_where_they_are_drawn(camera: Camera, tiling: Tiling) {
  for tile, center in tiling.centers {
    expect tiling.tile_at(camera.under(camera.lens.apply(center))) == tile
  }
}

test "the water follows a drag" {
  tiling = Water.pond.tiling()
  var camera = Camera()
  camera.drag(tiling, seen(10, 50), seen(-30, 20))
  held = camera.under(seen(-60, 0))
  camera.drag(tiling, seen(-60, 0), seen(20, -20))
  expect plane.distance(camera.lens.apply(held), seen(20, -20)) < 0.000001
}

test "however the view moves, each tile is itself and the pond stays in sight" (
  gestures: List<Gesture>,
) {
  tiling = Water.pool.tiling()
  var camera = Camera()
  for gesture in gestures {
    play(edit camera, tiling, gesture)
    expect plane.distance(camera.middle(), tiling.centers[tiling.nearest(camera.middle())]) < 1.0
  }

  expect_tiles_where_they_are_drawn(camera, tiling)
}

test "rounding errors don't build up, even over a long time in the lake" {
  tiling = Water.lake.tiling()
  var camera = Camera()
  for turn in 0..20_000 {
    camera.drag(tiling, plane.polar(0.8, F64(turn)), plane.polar(0.5, F64(turn) * 0.37))
  }

  expect_tiles_where_they_are_drawn(camera, tiling)
}

test "a glide ends exactly on its target, and a fling dies away" {
  tiling = Water.lake.tiling()
  var camera = Camera()
  camera.fling(seen(100, 0))
  for _ in 0..120 { camera.advance(tiling, 1.0 / 60.0) }
  expect not camera.is_moving() and camera.lens.apply(origin).x > 0.1

  camera.glide_to(tiling.centers[1624])
  for _ in 0..120 { camera.advance(tiling, 1.0 / 60.0) }
  expect not camera.is_moving()
  expect plane.distance(camera.middle(), tiling.centers[1624]) < 0.000001
}

fn expect_tour_to_follow_route(tiling: Tiling, start: Tile, end: Tile) {
  tiles = route(tiling.pond, start, end)
  var camera = Camera()
  camera.center_on(tiling.centers[tiles[0]])
  camera.tour(tiles.map(tile => tiling.centers[tile]), 0.0)
  var passed = List<Tile>()
  while camera.is_moving() {
    camera.advance(tiling, 0.05)
    tile = tiling.tile_at(camera.middle()) else panic("the view stays over the water")
    if passed.last() != tile { passed.push(tile) }
  }

  expect passed == tiles
}

test "a tour passes over each tile of its route in turn, and no others" (start: u8, end: u8) {
  tiling = each(Water.pond, Water.marsh).tiling()
  expect_tour_to_follow_route(tiling, Int(start) % 232, Int(end) % 232)
}

test "so does one from shore to shore, or along it" {
  water = each(Water.all)
  tiling = water.tiling()
  last = water.tiles - 1
  for back in [1, 2, 5, 13, 34, water.tiles / 3] {
    expect_tour_to_follow_route(tiling, last, last - back)
  }
}

test "a step goes to a neighbor on that side" {
  tiling = each(Water.pool, Water.marsh).tiling()
  direction = each(seen(100, 0), seen(0, 100), seen(-100, 0), seen(0, -100))
  var camera = Camera()
  camera.step(tiling, direction)
  expect tiling.pond.neighbors[0].has(tiling.nearest(camera.destination()))
  expect (camera.destination() / direction).angle().abs() < 0.63
}
