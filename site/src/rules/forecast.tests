import ./hunt { Hunt }
import ./samples { loop_with_tail, tangle }

test "the outcomes count the lit tiles at each distance" {
  possible = outcomes(loop_with_tail(), [0, 1, 2, 3, 6], 5)
  expect possible.map(it => (it.steps, it.left)) == [(1, 1), (2, 2), (3, 2)]
  expect average_left(possible) == 1.8
}

test "routes share their steps until they branch" {
  found = streams(loop_with_tail(), [0, 3, 6], 6).map(it => (it.from, it.to, it.load))
  expect found == [(2, 0, 1), (4, 2, 1), (4, 3, 1), (5, 4, 2), (6, 5, 2)]
}

test "a stream's load is the number of lit tiles that it leads to" (
  picks: List<(u8, u8)>,
  lighting: List<u8>,
  pick: u8,
) {
  pond = tangle(picks)
  lit = Set.of(lighting.map(it => Int(it) % pond.size())).keys()
  found = streams(pond, lit, Int(pick) % pond.size())
  var crossings = Map<Tile, Int>()
  for end in lit {
    var here = end
    while found.first_where(stream => stream.to == here) is some(stream) {
      crossings.get_or_insert(here, 0) += 1
      here = stream.from
    }
  }

  for stream in found { expect crossings.get(stream.to) == stream.load }
}

test "the forecast comes true" (picks: List<(u8, u8)>, hiding: u8, asked: List<u8>) {
  pond = tangle(picks)
  var hunt = Hunt(pond, Int(hiding) % pond.size())
  for pick in asked {
    tile = Int(pick) % pond.size()
    possible = outcomes(pond, hunt.lit_tiles(), tile)
    expect possible.sum(it => it.left) == hunt.lit_tiles().size
    if hunt.ask(tile) and hunt.clues.last() is some(clue) {
      expect possible.has(Outcome { steps: clue.steps, left: clue.left })
    }
  }
}
