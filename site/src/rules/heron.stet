// The heron is the player's rival. It hunts the same fish, and knows only what its own questions
// have told it. It can be beaten, since it looks one question ahead, and only ever asks a lit tile.
import ./forecast { average_left, outcomes }
import ./hunt { Hunt, agrees }
import ./pond { Pond, Tile }

// The heron weighs about this many of the lit tiles, so that it doesn't keep anyone waiting.
const patience = 48

// The lit tile whose answer should leave the fewest. It isn't given the hunt, so it can't peek.
pub fn choice(pond: Pond, lit: [Tile]) -> Tile {
  require not lit.is_empty() and lit.all(tile => pond.has(tile))
  claim lit.has(result)

  var best = lit[0], least = F64.infinity()
  for at in 0..lit.size by lit.size.ceil_div(patience) {
    left = average_left(outcomes(pond, lit, lit[at]))
    if left < least {
      best = lit[at]
      least = left
    }
  }

  best
}

// The heron's own hunt for this fish, from the start to the catch.
pub fn play(hunt: Hunt) -> Hunt {
  claim identical(result.pond, hunt.pond) and result.caught_at() == hunt.hiding_place()
  claim asks_only_lit_tiles(result)
  claim never panics
  claim terminates

  var own = hunt.restarted()
  while not own.is_won() {
    decreases if own.is_won() { 0 } else { own.lit.count(is_lit => is_lit) + 1 }

    if not own.ask(choice(own.pond, own.lit_tiles())) { panic("a lit tile hasn't been asked") }
  }

  own
}

// Each tile that was asked agreed with all the answers before it.
spec fn asks_only_lit_tiles(hunt: Hunt) -> Bool {
  every later in 0..hunt.clues.size {
    every earlier in 0..later {
      agrees(hunt.pond, hunt.clues[earlier], hunt.clues[later].tile)
    }
  }
}
