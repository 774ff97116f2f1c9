// What a question could reveal. This looks only at the lit tiles, so it gives away nothing about
// which of them has the fish.
import ./distance { step_closer, steps_from }
import ./pond { Pond, Tile }

// An answer that a tile might give, and how many tiles would stay lit if it did.
pub data Outcome { key steps: Int, left: Int }

// The answers that `asked` might give, from the nearest to the furthest.
pub fn outcomes(pond: Pond, lit: [Tile], asked: Tile) -> List<Outcome> {
  require pond.has(asked) and lit.all(tile => pond.has(tile))
  claim every outcome in result {
    outcome.left > 0
      and outcome.left == lit.count(tile => steps_from(pond, asked)[tile] == outcome.steps)
  }

  // Whichever lit tile has the fish, its answer was foreseen.
  claim every tile in lit {
    any outcome in result { outcome.steps == steps_from(pond, asked)[tile] }
  }

  steps = steps_from(pond, asked)
  furthest = steps.max() else panic("a pond has a tile")
  var found = List<Outcome>()
  for answer in 0..furthest + 1 {
    invariant every tile in lit {
      if steps[tile] < answer {
        any outcome in found { outcome.steps == steps[tile] }
      }
    }

    left = lit.count(tile => steps[tile] == answer)
    if left > 0 { found.push(Outcome { steps: answer, left }) }
  }

  found
}

// How many tiles stay lit on average. An outcome that leaves more is also that much likelier.
pub fn average_left(possible: [Outcome]) -> F64 {
  possible.sum(it => F64(it.left) * F64(it.left)) / possible.sum(it => F64(it.left))
}

// One step that `load` of the routes to the lit tiles have in common.
pub data Stream { from: Tile, to: Tile, load: Int }

// A shortest route from `asked` to each lit tile. They share their steps until they branch.
pub fn streams(pond: Pond, lit: [Tile], asked: Tile) -> List<Stream> {
  require pond.has(asked) and lit.all(tile => pond.has(tile))
  claim every stream in result { leads_away(pond, asked, stream) }

  // One stream, and no more, arrives at each lit tile, and wherever another sets out.
  claim every tile in lit { tile == asked or arrives(result, tile) }
  claim every stream in result { stream.from == asked or arrives(result, stream.from) }
  claim every later in 0..result.size {
    every earlier in 0..later { result[earlier].to != result[later].to }
  }

  // A stream carries a route for its own tile if that's lit, and all the routes that go on from
  // there. None is empty, so none ends in the dark.
  claim every stream in result {
    stream.load > 0 and stream.load == Int(lit.has(stream.to)) + outflow(result, stream.to)
  }

  steps = steps_from(pond, asked)
  var loads = List.filled(pond.size(), 0)
  for tile in lit { loads[tile] = 1 }

  // Working inward means that a tile's load is complete before it's passed on.
  inward = List.filled_by(pond.size(), tile => tile).sorted_by(tile => -steps[tile])
  var found = List<Stream>()
  for at, tile in inward {
    invariant every other, load in loads {
      load >= 0 and load == Int(lit.has(other)) + outflow(found, other)
    }

    invariant every stream in found {
      leads_away(pond, asked, stream)
        and inward[..at].has(stream.to)
        and stream.load == loads[stream.to]
        and stream.load > 0
        and loads[stream.from] > 0
    }

    invariant every done in inward[..at] {
      loads[done] == 0 or done == asked or arrives(found, done)
    }

    invariant every later in 0..found.size {
      every earlier in 0..later { found[earlier].to != found[later].to }
    }

    if loads[tile] == 0 or tile == asked { continue }
    closer = step_closer(pond, steps, tile)
    loads[closer] += loads[tile]
    found.push(Stream { from: closer, to: tile, load: loads[tile] })
  }

  prove every tile in 0..pond.size() { loads[tile] == 0 or tile == asked or arrives(found, tile) }
  prove every tile in lit { loads[tile] > 0 }
  found
}

// Whoever traces the streams back from a lit tile gets to `asked`, by a shortest route.
pub proof fn streams_are_shortest_routes(pond: Pond, lit: [Tile], asked: Tile, tile: Tile) {
  require pond.has(asked) and lit.all(other => pond.has(other)) and lit.has(tile)

  spec count = steps_from(pond, asked)[tile]
  spec walk = traced(streams(pond, lit, asked), tile, count)
  claim pond.is_walk(walk) and walk.first() == asked and walk.last() == tile
  claim walk.size - 1 == count

  traces_back(pond, asked, streams(pond, lit, asked), tile)
}

proof fn traces_back(pond: Pond, asked: Tile, found: [Stream], tile: Tile) {
  require pond.has(asked) and pond.has(tile) and (tile == asked or arrives(found, tile))
  require every stream in found {
    leads_away(pond, asked, stream) and (stream.from == asked or arrives(found, stream.from))
  }

  spec count = steps_from(pond, asked)[tile]
  spec walk = traced(found, tile, count)

  decreases count

  claim pond.is_walk(walk) and walk.first() == asked and walk.last() == tile
  claim walk.size - 1 == count

  if found.first_where(stream => stream.to == tile) is some(stream) {
    traces_back(pond, asked, found, stream.from)
  }
}

// The tiles that the streams pass through on their last `count` steps to `tile`.
spec fn traced(found: [Stream], tile: Tile, count: Int) -> [Tile] {
  decreases count

  stream = found.first_where(it => it.to == tile) else return [tile]
  if count > 0 { traced(found, stream.from, count - 1) + [tile] } else { [tile] }
}

// The stream crosses one edge, to a tile that's a step further from `asked`.
spec fn leads_away(pond: Pond, asked: Tile, stream: Stream) -> Bool {
  pond.has(stream.from)
    and pond.neighbors[stream.from].has(stream.to)
    and steps_from(pond, asked)[stream.to] == steps_from(pond, asked)[stream.from] + 1
}

spec fn arrives(found: [Stream], tile: Tile) -> Bool {
  any stream in found { stream.to == tile }
}

spec fn outflow(found: [Stream], tile: Tile) -> Int {
  found.sum(stream => if stream.from == tile { stream.load } else { 0 })
}
