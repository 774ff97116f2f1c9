// Reads the canvas back, tile by tile and all the way round the rim, in each kind of pond.
import json
import math { tau }
import test_tabs { css, wait }
import ./geometry/plane { Point }
import ./geometry/tiling { Tiling }
import ./geometry/waters { Water }
import ./helpers/numerals { bead_ink, digits_on, pad_ink }
import ./helpers/playing { Player }
import ./helpers/scan { Look, Scan }
import ./round { Progress }
import ./rules/distance { steps_from }
import ./rules/forecast { streams }
import ./rules/pond { Tile }

with test_tabs

// The view glides from the middle to the first tile that was asked, and is then dragged `by`.
data Scene { water: Water, fish: Tile, asked: List<Tile>, by: Point }

const scenes: List<Scene> = [
  Scene { water: :pond, fish: 150, asked: [6, 20], by: Point { x: 0.3, y: -0.2 } },
  Scene { water: :marsh, fish: 70, asked: [0], by: Point { x: 0.25 } },
  Scene { water: :marsh, fish: 70, asked: [3, 0], by: Point { x: -0.1 } },
  Scene { water: :marsh, fish: 296, asked: [300], by: Point { y: 0.3 } },
  Scene { water: :lake, fish: 692, asked: [700], by: Point { x: -0.2 } },
  Scene { water: :lake, fish: 0, asked: [1624], by: Point { x: 0.6, y: -0.45 } },
]

fn Scene.open(self) -> Player {
  var player = Player(@water, @fish, asked: @asked)
  player.go_to_clue(0, @asked[0])
  player.drag(plane.origin, @by)
  point_at_first_clue(player)
  player
}

// This takes away the routes, which would cross the tiles' centers.
fn point_at_first_clue(player: Player) {
  player.tab.hover(playing.pond())
  player.tab.hover(css(".clues li:first-child button"))
  wait(100ms)
}

// This is worked out from the rule, and not by a Hunt.
fn Scene.lit(self, tiling: Tiling) -> List<Bool> {
  counts = @asked.map(tile => steps_from(tiling.pond, tile))
  List.filled_by(tiling.pond.size(), tile => counts.all(steps => steps[tile] == steps[@fish]))
}

// Checks each tile that's wide enough to read, and returns how they looked.
fn expect_painted(scene: Scene, player: Player) -> List<Look> {
  scan = Scan(player.tab)
  shape = player.tiling.shape
  var seen = List<Look>()
  for tile, is_lit in scene.lit(player.tiling) {
    across = scan.dial.unit_at(player.sees(tile))
    if across < 4.0 or scene.asked.has(tile) { continue }
    look: Look = if is_lit { :lit } else { :dark }
    expect (tile, scan.look_at(player.sees(tile))) == (tile, look)
    seen.push(look)
    if across < 30.0 { continue }
    for side in 0..shape.sides {
      corner = plane.outward(shape.reach() * 0.72, shape.bearing(F64(side) + 0.5))
      expect (tile, scan.look_at(player.on_tile(tile, corner))) == (tile, look)
    }
  }

  seen
}

test "each tile that can be seen is painted lit or dark, right out to its corners" {
  set_time_limit(120s)
  scene = each(scenes)
  seen = expect_painted(scene, scene.open())
  expect seen.count(look => look == :lit) >= 5 and seen.count(look => look == :dark) >= 5
}

test "after a change of pond, the canvas shows the hunt that's saved, and so does a reload" {
  set_time_limit(120s)
  var player = Player(:pool, 9)
  player.go_to_pond(:marsh, "Marsh")
  player.click(7)
  save = json.decode<Progress>(player.tab.stored(:tab, "hunt") else "")
  expect save.puzzle.water == :marsh and save.asked == [7]
  fish = save.puzzle.fish_in(player.tiling.pond)
  for _ in 0..2 {
    point_at_first_clue(player)
    seen = expect_painted(Scene { water: :marsh, fish, asked: [7], by: plane.origin }, player)
    expect seen.has(:lit) and seen.has(:dark)
    player.tab.reload()
  }
}

test "the water stops where the pond's tiles do" {
  set_time_limit(120s)
  player = each(scenes).open()
  scan = Scan(player.tab)
  shape = player.tiling.shape
  var stones = 0
  for tile, around in player.tiling.pond.neighbors {
    if around.size == shape.sides { continue }
    for side in 0..shape.sides {
      beyond = player.on_tile(tile, plane.outward(shape.stride(), shape.bearing(F64(side))))
      is_water = around.any(other => plane.distance(player.sees(other), beyond) < 0.01)
      if is_water or scan.dial.unit_at(beyond) < 6.0 { continue }
      expect (tile, side, scan.look_at(beyond)) == (tile, side, :moss)
      stones += 1
    }
  }

  expect stones >= 5
}

test "each lit tile under ten pixels wide has a lamp, and the rest of the rim is dark" {
  set_time_limit(120s)
  scene = each(scenes)
  player = scene.open()
  scan = Scan(player.tab)
  var far_off = List<Point>()
  for tile, is_lit in scene.lit(player.tiling) {
    if is_lit and scan.dial.unit_at(player.sees(tile)) < 10.0 { far_off.push(player.sees(tile)) }
  }

  // A lamp may be a quarter of a degree from its tile, which is a pixel or two.
  for seen in far_off {
    expect [0.0, -0.003, 0.003].any(slip => is_lamp_at(scan, seen.angle() + slip))
  }

  bare = List.filled_by(360, degree => F64(degree) * tau / 360.0).filter(angle => {
    far_off.all(seen => (seen / plane.polar(1.0, angle)).angle().abs() > 0.015)
  })

  expect bare.filter(angle => is_lamp_at(scan, angle)) == []
  expect not far_off.is_empty() and not bare.is_empty()
}

// This looks at a lamp's inner end, since a far-off clue may cover the rest.
fn is_lamp_at(scan: Scan, angle: F64) -> Bool {
  scan.look_at(plane.polar(1.0 + 2.0 / scan.dial.radius(), angle)) == :lit
}

test "a line is drawn across each edge that a stream crosses, and across no other" {
  scene = Scene { water: :marsh, fish: 2, asked: [1], by: Point { y: 0.1 } }
  player = scene.open()
  player.hover(2)
  wait(100ms)
  scan = Scan(player.tab)
  is_lit = scene.lit(player.tiling)
  lit = List.filled_by(is_lit.size, tile => tile).filter(tile => is_lit[tile])
  found = streams(player.tiling.pond, lit, 2)
  is_plain = List.filled_by(is_lit.size, tile => scan.dial.unit_at(player.sees(tile)) >= 25.0)
  var lines = 0
  for tile, around in player.tiling.pond.neighbors {
    if not is_plain[tile] or scene.asked.has(tile) { continue }
    for other in around.filter(it => is_plain[it]) {
      is_crossed =
        found.any(it => (it.from, it.to) == (tile, other) or (it.to, it.from) == (tile, other))
      expect (tile, other, is_stream_between(scan, player.sees(tile), player.sees(other)))
        == (tile, other, is_crossed)
      if is_crossed { lines += 1 }
    }
  }

  expect lines >= 12
}

// A thin line is hardly paler than the shine on a lit tile, so this compares it with what's beside
// it.
fn is_stream_between(scan: Scan, start: Point, end: Point) -> Bool {
  on_line = plane.between(start, end, 0.35)
  sideways = plane.polar(1.0 / scan.dial.radius(), (end - start).angle() + tau / 4.0)
  reds = [-4.0, -0.7, 0.0, 0.7, 4.0].map(pixels => scan.color_at(on_line + sideways * pixels).r)
  reds[1..4].any(red => red > max(reds[0], reds[4]) + 30)
}

test "a tile's pad has its answer written on it" {
  (fish, steps) = each((1, "1"), (9, "2"))
  player = Player(:pool, fish)
  player.click(0)
  expect digits_on(Scan(player.tab), plane.origin, 0.2, pad_ink) == steps
}

// From the lake's last tile, these are 1 to 12 steps away, which is as far as any pond goes.
const last_tile = 1624
const ever_further: List<Tile> = [616, 231, 84, 28, 7, 0, 2, 12, 40, 114, 308, 816]

test "every answer from 1 to 12 is written on its own tile's pad" {
  set_time_limit(120s)
  var player = Player(:lake, last_tile, asked: ever_further)
  for row, tile in ever_further {
    player.go_to_clue(row, tile)
    expect digits_on(Scan(player.tab), plane.origin, 0.2, pad_ink) == "{row + 1}"
  }
}

test "a far-off clue's answer is written on the rim" {
  steps = each(2, 11)
  tile = ever_further[steps - 1]
  player = Player(:lake, last_tile, asked: [tile])

  // Its digits are only eight pixels high, so this needs a sharp screen.
  player.tab.resize(1300, 820, pixel_ratio: 3.0)
  wait(100ms)
  scan = Scan(player.tab)
  rim = scan.dial.rim() / scan.dial.radius()
  center = plane.polar(1.0 + rim * 0.56, player.sees(tile).angle())
  expect digits_on(scan, center, rim * 0.41, pad_ink) == "{steps}"
}

test "a bead that's ten steps from the fish says so" {
  var player = Player(:lake, last_tile, asked: [816, last_tile])
  for _ in 0..2 { player.drag(player.sees(114).within(0.85), plane.origin) }
  expect player.middle() == 114
  expect digits_on(Scan(player.tab), plane.origin, 0.11, bead_ink) == "10"
}
