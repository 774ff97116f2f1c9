import ./distance { steps_from }
import ./hunt { Hunt }
import ./samples { loop_with_tail, tangle }

fn free_tiles(pond: Pond, lit: [Tile]) -> List<Tile> {
  mark = mark_of(pond, lit)
  List.filled_by(pond.size(), tile => tile).filter(tile => beats(pond, lit, tile, mark))
}

fn free_in_loop(lit: List<Tile>) -> List<Tile> { free_tiles(loop_with_tail(), lit) }

// Tile 1 tells tiles 0, 1 and 2 apart, so the others can only tie with it. Each of tiles 2, 3 and 5
// is two steps from both the others, and it takes a dark tile to tell those apart.
test free_in_loop {
  [4]       => []
  [0, 1, 2] => []
  [2, 3, 5] => [0, 1]
}

// A slow model, in whole numbers: the tiles that would stay lit, added up over each place that the
// fish could be.
fn total_left(pond: Pond, lit: [Tile], asked: Tile) -> Int {
  steps = steps_from(pond, asked)
  lit.sum(fish => lit.count(other => steps[other] == steps[fish]))
}

test "a tile is free just when it would leave fewer lit than the heron's hint" (
  picks: List<(u8, u8)>,
  hiding: u8,
  asked: List<u8>,
) {
  pond = tangle(picks)
  var hunt = Hunt(pond, Int(hiding) % pond.size())
  for pick in asked[..min(asked.size, 2)] + [hiding] {
    lit = hunt.lit_tiles()
    hinted = total_left(pond, lit, heron.choice(pond, lit))
    better =
      List.filled_by(pond.size(), tile => tile).filter(tile => total_left(pond, lit, tile) < hinted)
    expect free_tiles(pond, lit) == better
    expect count_beating(pond, lit, mark_of(pond, lit)) == better.size

    // Nobody can go on for ever without paying, since each free question darkens a tile.
    for tile in better {
      var after = copy hunt
      expect after.ask(tile) and after.lit_tiles().size < lit.size
    }

    _ = hunt.ask(Int(pick) % pond.size())
  }
}
