import ./samples { loop_with_tail, tangle }

test "each answer narrows the lit tiles, until the fish is caught" {
  var hunt = Hunt(loop_with_tail(), 3)
  expect hunt.lit_tiles() == [0, 1, 2, 3, 4, 5, 6]
  expect hunt.ask(0) and hunt.lit_tiles() == [3, 4]
  expect hunt.ask(6) and hunt.lit_tiles() == [3]
  expect hunt.caught_at() is none
  expect hunt.ask(3) and hunt.caught_at() == 3
  expect hunt.clues.map(clue => (clue.tile, clue.steps)) == [(0, 2), (6, 3), (3, 0)]
}

test "asking a tile again, or asking after the catch, costs nothing" {
  var hunt = Hunt(loop_with_tail(), 5)
  expect hunt.ask(1) and not hunt.ask(1)
  expect hunt.ask(5) and not hunt.ask(2)
  expect hunt.clues.size == 2
}

test "a tile is lit if a fish there would have given the same answers" (
  picks: List<(u8, u8)>,
  hiding: u8,
  asked: List<u8>,
) {
  pond = tangle(picks)
  var hunt = Hunt(pond, Int(hiding) % pond.size())
  for pick in asked { _ = hunt.ask(Int(pick) % pond.size()) }
  for tile, is_lit in hunt.lit {
    var other = Hunt(pond, tile)
    for clue in hunt.clues { _ = other.ask(clue.tile) }
    expect is_lit == (other.clues == hunt.clues)
  }
}
