import ./samples { loop_with_tail, tangle }

expect steps_from(Pond(), 0) == [0]
expect steps_from(loop_with_tail(), 0) == [0, 1, 1, 2, 2, 3, 4]
expect steps_from(loop_with_tail(), 6) == [4, 4, 3, 3, 2, 1, 0]

expect route(loop_with_tail(), 0, 6) == [0, 2, 4, 5, 6]
expect route(loop_with_tail(), 6, 1) == [6, 5, 4, 3, 1]
expect route(loop_with_tail(), 3, 3) == [3]

// This takes every shortcut that it can find, over and over.
fn slow_steps(pond: Pond, start: Tile) -> List<Int> {
  var steps = List.filled(pond.size(), pond.size())
  steps[start] = 0
  for _ in 0..pond.size() {
    for tile, around in pond.neighbors {
      for other in around { steps[other] = min(steps[other], steps[tile] + 1) }
    }
  }

  steps
}

test "the counts match a slow search, in a pond of any shape" (picks: List<(u8, u8)>, pick: u8) {
  pond = tangle(picks)
  start = Int(pick) % pond.size()
  expect steps_from(pond, start) == slow_steps(pond, start)
}
