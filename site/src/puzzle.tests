// Links that have been shared, and hunts that have been saved, rely on all that's written out here.
// If one of these tests fails, their fish have moved, so mend the code and not the numbers.
import codec
import sha256
import test_tabs { css, open_blank_tab }
import ./geometry/plane { Point }
import ./helpers/playing { Player }

fn fish_of(water: Water) -> List<Tile> {
  pond = water.tiling().pond
  numbers: List<Int> = [0, 1, 42, 999_999, -7, Int.max_value()]
  numbers.map(number => Puzzle { water, number }.fish_in(pond))
}

// These were worked out by a separate xoshiro256**, seeded by SplitMix64.
test fish_of {
  :pool  => [51, 59, 7, 23, 80, 4]
  :pond  => [139, 163, 19, 64, 220, 12]
  :marsh => [265, 309, 36, 122, 418, 24]
  :lake  => [977, 1142, 136, 452, 1542, 89]
}

// A digest of where each numbered tile lies, and of its neighbors' numbers.
fn numbering_of(water: Water) -> Text {
  tiling = water.tiling()
  var listing = ""
  for tile, center in tiling.centers {
    listing.add("\n{rounded(center.x)} {rounded(center.y)}:")
    for other in tiling.pond.neighbors[tile].sorted() { listing.add(" {other}") }
  }

  codec.hex(sha256.sha256(listing)[..8])
}

fn rounded(position: F64) -> Int { (position * 10_000.0).round().to_int_clamped() }

test numbering_of {
  :pool  => "4f9a181849df93d9"
  :pond  => "dbc44bd537e9a7dd"
  :marsh => "fbc68a239f34c9a0"
  :lake  => "ae898abfb5599027"
}

// The page does its own arithmetic, in JavaScript, so this looks there too.
test "a known link hides its fish in a known place" with test_tabs {
  (link, water, place, name) = each<(Text, Water, Point, Text)>(
    ("/?pond=pool&fish=42", :pool, Point { x: 0.31, y: -0.389 }, "tile 8"),
    ("/?pond=pond&fish=42", :pond, Point { x: -0.752, y: 0.242 }, "tile 20"),
    ("/?pond=marsh&fish=42", :marsh, Point { x: 0.072, y: 0.94 }, "tile 37"),
    ("/?pond=lake&fish=42", :lake, Point { x: -0.034, y: 0.971 }, "tile 137"),
  )
  player = Player.at(water, link)
  player.point_at(place)
  player.tab.press("a")
  expect player.tab.texts(css(".standing p")) == ["It was under {name}."]
}

test "a hunt and a score that the first version saved still read the same" with test_tabs {
  tab = open_blank_tab()
  tab.store(:tab, "hunt", `{"puzzle":{"water":"lake","number":999999},"asked":[0,3,1624,452]}`)
  tab.store(
    :local,
    "logbook",
    `{"catches":{"?pond=lake&fish=42":{"puzzle":{"water":"lake","number":42},"player":3,"heron":5}}}`,
  )
  tab.visit("/")
  expect tab.texts(css(".clue")) == [
    "5 Cool at tile 1 385 left",
    "5 Cool at tile 4 110 left",
    "11 Freezing at tile 1625 89 left",
    "0 Caught at tile 453 1 left",
  ]
  expect tab.texts(css(".score")) == ["Against the heron: 1 won, 0 tied, 0 lost. Best here: 3."]
}
