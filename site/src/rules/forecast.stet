// What a question could reveal. This looks only at the lit tiles, so it gives away nothing about
// which of them has the fish.
import ./distance { step_closer, steps_from }
import ./pond { Pond, Tile }

// An answer that a tile might give, and how many tiles would stay lit if it did.
pub data Outcome { key steps: Int, left: Int }

// The answers that `asked` might give, from the nearest to the furthest.
pub fn outcomes(pond: Pond, lit: [Tile], asked: Tile) -> List<Outcome> {
  require pond.has(asked) and lit.all(tile => pond.has(tile))
  claim every outcome in result {
    outcome.left > 0
      and outcome.left == lit.count(tile => steps_from(pond, asked)[tile] == outcome.steps)
  }

  // Whichever lit tile has the fish, its answer was foreseen.
  claim every tile in lit {
    any outcome in result { outcome.steps == steps_from(pond, asked)[tile] }
  }

  steps = steps_from(pond, asked)
  furthest = steps.max() else panic("a pond has a tile")
  var found = List<Outcome>()
  for answer in 0..furthest + 1 {
    invariant every tile in lit {
      if steps[tile] < answer {
        any outcome in found { outcome.steps == steps[tile] }
      }
    }

    left = lit.count(tile => steps[tile] == answer)
    if left > 0 { found.push(Outcome { steps: answer, left }) }
  }

  found
}

// How many tiles stay lit on average. An outcome that leaves more is also that much likelier.
pub fn average_left(possible: [Outcome]) -> F64 {
  possible.sum(it => F64(it.left) * F64(it.left)) / possible.sum(it => F64(it.left))
}

// One step that `load` of the routes to the lit tiles have in common.
pub data Stream { from: Tile, to: Tile, load: Int }

// A shortest route from `asked` to each lit tile. They share their steps until they branch.
pub fn streams(pond: Pond, lit: [Tile], asked: Tile) -> List<Stream> {
  steps = steps_from(pond, asked)
  var loads = List.filled(pond.size(), 0)
  for tile in lit { loads[tile] = 1 }

  // Working inward means that a tile's load is complete before it's passed on.
  var found = List<Stream>()
  for tile in List.filled_by(pond.size(), tile => tile).sorted_by(tile => -steps[tile]) {
    if loads[tile] == 0 or tile == asked { continue }
    closer = step_closer(pond, steps, tile)
    loads[closer] += loads[tile]
    found.push(Stream { from: closer, to: tile, load: loads[tile] })
  }

  found
}
