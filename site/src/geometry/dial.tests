import ./waters { Water }

const laptop = Dial { width: 750.0 }

fn tap_on(tile: Tile, tool: Tool, landmarks: [Tile]) -> Tap {
  tiling = Water.lake.tiling()
  laptop.read_tap(tiling, Camera(), tiling.centers[tile], tool, landmarks)
}

expect laptop.in_disk(375.0, 24.0) == Point { y: -1.0 }

// Tiles 5, 100 and 700 are in the first, fourth and sixth rings.
expect tap_on(5, :finger, []) == :ask(5)
expect tap_on(100, :mouse, [101]) == :ask(100)
expect tap_on(100, :finger, []) == :visit(100)
expect tap_on(700, :mouse, [1200]) == :visit(700)
expect tap_on(700, :mouse, [1200, 702]) == :visit(702)

test "a tap on the rim goes to the landmark that it's beside, if there is one" {
  tiling = Water.lake.tiling()
  on_rim = tiling.centers[700] * 1.04
  expect laptop.read_tap(tiling, Camera(), on_rim, :mouse, [700]) == :visit(700)
  expect laptop.read_tap(tiling, Camera(), -on_rim, :mouse, [700]) == :rim
}
