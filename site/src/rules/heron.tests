import ../geometry/waters { Water }
import ./samples { loop_with_tail, tangle }

// From tile 0 the others are 1 and 1 steps away, but from tile 1 they're 1 and 2.
expect choice(loop_with_tail(), [0, 1, 2]) == 1

test "the heron starts afresh, and catches the same fish" (picks: List<(u8, u8)>, hiding: u8) {
  pond = tangle(picks)
  fish = Int(hiding) % pond.size()
  var hunt = Hunt(pond, fish)
  untouched = play(hunt)
  _ = hunt.ask(0)
  expect play(hunt).caught_at() == fish and play(hunt).clues == untouched.clues
}

test "the heron is a worthy rival in every pond" {
  set_time_limit(120s)
  pond = each(Water.all).tiling().pond
  for fish in 0..pond.size() by pond.size() / 20 { expect play(Hunt(pond, fish)).clues.size <= 9 }
}
