import ./waters { Water }

const laptop = Dial { width: 750.0 }

fn tap_on(tile: Tile, tool: Tool, lit: [Tile]) -> Tap {
  tiling = Water.lake.tiling()
  laptop.read_tap(tiling, Camera(), tiling.centers[tile], tool, lit, [])
}

expect laptop.in_disk(375.0, 24.0) == Point { y: -1.0 }

// Tiles 5, 100 and 700 are in the first, fourth and sixth rings.
expect tap_on(5, :finger, []) == :ask(5)
expect tap_on(100, :mouse, [101]) == :ask(100)
expect tap_on(100, :finger, []) == :visit(100)
expect tap_on(700, :mouse, [1200]) == :visit(700)
expect tap_on(700, :mouse, [1200, 702]) == :visit(702)

test "a tap on the rim goes to the landmark that it's beside, if there is one" {
  tiling = Water.lake.tiling()
  on_rim = tiling.centers[700] * 1.04
  expect laptop.read_tap(tiling, Camera(), on_rim, :mouse, [700], []) == :visit(700)
  expect laptop.read_tap(tiling, Camera(), -on_rim, :mouse, [700], []) == :rim
}

// What the rim has to show, with the view on one tile and these others asked.
data Sight { dial: Dial, tiling: Tiling, camera: Camera, clues: List<Clue> }

fn Sight.new(width: F64, water: Water, middle: Tile, asked: [Tile]) -> Sight {
  tiling = water.tiling()
  var camera = Camera()
  camera.glide_to(tiling.centers[middle])
  camera.advance(tiling, 10.0)
  var clues = List<Clue>()
  for tile in Set.of(asked) { clues.push(Clue { tile, steps: clues.size % 13, left: 1 }) }
  Sight { dial: Dial { width }, tiling, camera, clues }
}

fn Sight.pads(self) -> List<RimPad> { @dial.rim_pads(@tiling, @camera, @clues) }

// The clues whose own pads are under 13 pixels from their near edge to their far one.
fn Sight.far_clues(self) -> List<Clue> {
  @clues.filter(clue => {
    away = plane.distance(plane.origin, @camera.sees(@tiling, clue.tile))
    (plane.outward(away + 0.4, 0.0).x - plane.outward(away - 0.4, 0.0).x) * @dial.radius() < 13.0
  })
}

// With its outline, a pad is 3.5% wider than its radius says.
fn Sight.expect_readable(self) {
  pads = @pads()
  for at, pad in pads {
    reach = pad.radius * 1.035
    expect pad.radius * @dial.radius() >= 6.5
    expect pad.center.length() - reach >= 1.0
    expect (pad.center.length() + reach) * @dial.radius() <= @dial.width / 2.0
    for other in pads[..at] { expect (pad.center - other.center).length() >= 2.0 * reach }
  }
}

// Going round the pads, their tiles' directions never turn back. Each row of pads that touch is off
// to neither side on the whole, so one that's alone hasn't moved. Within a row, pads have only been
// pushed apart, which leaves no way to bring them closer to their tiles.
fn Sight.expect_true_to_their_tiles(self) {
  pads = @pads().sorted_by(pad => pad.center.angle())
  shifts = pads.map(pad => (pad.center / @camera.sees(@tiling, pad.clue.tile)).angle())
  var touches = List<Bool>()
  for at, pad in pads {
    next = (at + 1) % pads.size
    turn = pads[next].center.angle() - pad.center.angle() + if next == 0 { tau } else { 0.0 }
    expect turn - shifts[next] + shifts[at] > -0.0000001
    touches.push(turn * pad.center.length() < pad.radius * 2.08)
  }

  // A full rim may have no gap that's wide enough to tell.
  start = (touches.find(false) else return) + 1
  var shift = 0.0
  for step in 0..pads.size {
    at = (start + step) % pads.size
    shift += shifts[at]
    expect shift < 0.00001 and (touches[at] or shift > -0.00001)
  }
}

fn Sight.expect_each_to_lead_to_its_tile(self) {
  lit = List.filled_by(@tiling.pond.size(), tile => tile)
  for at, pad in @pads() {
    for point in [pad.center, pad.center + plane.polar(pad.radius * 0.99, F64(at))] {
      tool = Tool.all[at % 2]
      expect @dial.read_tap(@tiling, @camera, point, tool, lit, @clues) == :visit(pad.clue.tile)
    }
  }
}

// Even the narrowest rim has room for this many.
type Questions = List<u16> where it.size <= 40

test "from anywhere, each far-off clue can be read on the rim, and leads to its tile" (
  middle: u16,
  questions: Questions,
  extra_width: u8,
) {
  set_time_limit(120s)
  water = each(Water.all)
  asked = questions.map(pick => Int(pick) % water.tiles)

  // Drawn numbers are mostly small, so this mostly looks from the shore, where the clues pile up.
  tile = water.tiles - 1 - Int(middle) % water.tiles
  sight = Sight(220.0 + F64(extra_width) * 4.0, water, tile, asked)
  expect sight.pads().map(pad => pad.clue.tile).sorted()
    == sight.far_clues().map(clue => clue.tile).sorted()
  sight.expect_readable()
  sight.expect_true_to_their_tiles()
  sight.expect_each_to_lead_to_its_tile()
}

// Angles start again on the left, so from some of these tiles the pile lies across that seam.
test "a pile is spread out on whichever side it lies" {
  for middle in 29..85 {
    sight = Sight(296.0, :pool, middle, List.filled_by(29, tile => tile))
    sight.expect_readable()
    sight.expect_true_to_their_tiles()
  }
}

// README.md gives these limits.
test "a rim that can't hold every clue shows the latest that fit" {
  (width, room) = each((296.0, 61), (366.0, 76), (752.0, 112))
  count = each(room - 1, room, room + 1, 300)
  sight = Sight(width, :lake, each(0, 700), List.filled_by(count, at => 1624 - at * 2))
  expect sight.far_clues().size == count
  latest = sight.clues[max(count - room, 0)..]
  expect sight.pads().map(pad => pad.clue.tile).sorted() == latest.map(clue => clue.tile).sorted()
  sight.expect_readable()
  sight.expect_true_to_their_tiles()
}

test "a finger that just misses a pad in a pile still finds it, and a lamp beside one still works" {
  sight = Sight(366.0, :marsh, 278, [0, 1, 6])
  (dial, tiling, camera) = (sight.dial, sight.tiling, sight.camera)
  expect sight.pads().map(pad => pad.clue.tile) == [0, 6, 1]
  for pad in sight.pads() {
    miss = pad.center * (1.0 - pad.radius * 1.1)
    expect dial.read_tap(tiling, camera, miss, :finger, [], sight.clues) == :visit(pad.clue.tile)
  }

  lamp = plane.polar(1.0 + 2.0 / dial.radius(), camera.sees(tiling, 331).angle())
  expect sight.pads().any(pad => (pad.center - lamp).length() * dial.radius() < 10.0)
  expect dial.read_tap(tiling, camera, lamp, :mouse, [331], sight.clues) == :visit(331)
}

// Tiles 0 and 1 are in line with a glide to the right, so only rounding tells their directions
// apart.
test "pads that lie exactly the same way don't keep changing places as the view moves" {
  var sight = Sight(366.0, each(Water.pond, Water.marsh, Water.lake), 0, [0, 1])
  var orders = Set<Bool>()
  for _ in 0..200 {
    sight.camera.drag(sight.tiling, plane.origin, Point { x: -0.013 })
    if sight.pads() is [one, other] {
      is_ahead = (one.center / other.center).angle() > 0.0
      _ = orders.add(is_ahead == (one.clue.tile == 0))
    }
  }

  expect orders.size == 1
}
