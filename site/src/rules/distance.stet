// Counting the steps between tiles.
import ./distance_lemmas {
  has_grown, has_spread, is_surrounded, no_further_back, ripple_reaches, unreached_count,
}
import ./pond { Pond, Tile }

pub const unreached = -1

// The fewest steps from `start` to each tile. They're counted as a ripple spreads, a ring at a
// time.
pub fn steps_from(pond: Pond, start: Tile) -> List<Int> {
  require pond.has(start)
  claim counts_steps(pond, start, result)
  claim never panics
  claim terminates

  var steps = List.filled(pond.size(), unreached)
  steps[start] = 0
  var ring: List<Tile> = [start], radius = 0
  while not ring.is_empty() {
    invariant radius >= 0 and has_spread(pond, start, steps, radius)
    invariant every tile in ring { pond.has(tile) and steps[tile] == radius }
    invariant every tile, count in steps {
      if count == radius { ring.has(tile) }
    }

    invariant radius + ring.size + unreached_count(steps) <= pond.size()
    decreases pond.size() - radius

    ring = spread(pond, ring, radius + 1, edit steps)
    radius += 1
  }

  prove every tile in 0..pond.size() { steps[tile] != unreached } by {
    ripple_reaches(pond, steps, start)
    ripple_reaches(pond, steps, tile)
  }

  steps
}

// Gives `count` to each unreached neighbor of the ring, and returns those as the next ring.
fn spread(pond: Pond, ring: [Tile], count: Int, edit steps: List<Int>) -> List<Tile> {
  proved require steps.size == pond.size() and count > 0
  proved require every tile in ring { pond.has(tile) }
  claim has_grown(pond, ring, count, old steps, steps, result)
  claim every tile in ring { is_surrounded(pond, steps, tile) }
  claim never panics

  var next = List<Tile>()
  for at, tile in ring {
    invariant has_grown(pond, ring, count, old steps, steps, next)
    invariant every done in ring[..at] { is_surrounded(pond, steps, done) }

    for side, other in pond.neighbors[tile] {
      invariant has_grown(pond, ring, count, old steps, steps, next)
      invariant every done in ring[..at] { is_surrounded(pond, steps, done) }
      invariant every done in pond.neighbors[tile][..side] { steps[done] != unreached }

      if steps[other] == unreached {
        steps[other] = count
        next.push(other)
      }
    }
  }

  next
}

// A shortest walk from `start` to `end`, with both of them in it.
pub fn route(pond: Pond, start: Tile, end: Tile) -> List<Tile> {
  require pond.has(start) and pond.has(end)
  claim pond.is_walk(result) and result.first() == start and result.last() == end
  claim result.size - 1 == steps_from(pond, end)[start]
  claim never panics
  claim terminates

  steps = steps_from(pond, end)
  var walk: List<Tile> = [start], here = start
  while here != end {
    invariant pond.is_walk(walk) and walk.first() == start and walk.last() == here
    invariant walk.size - 1 + steps[here] == steps[start]
    decreases steps[here]

    here = step_closer(pond, steps, here)
    walk.push(here)
  }

  walk
}

// The neighbor of `tile` that's a step closer to wherever `steps` were counted from.
pub fn step_closer(pond: Pond, steps: [Int], tile: Tile) -> Tile {
  pond.neighbors[tile].first_where(other => steps[other] == steps[tile] - 1)
    else panic("every tile but the start has a closer neighbor")
}

// Only the start is at 0, a step changes the count by at most 1, and from any other tile there's a
// step that lowers it. The proofs below show that this makes each count the true distance.
pub spec fn counts_steps(pond: Pond, start: Tile, steps: [Int]) -> Bool {
  steps.size == pond.size()
    and (every tile, count in steps { count >= 0 and (count == 0) == (tile == start) })
    and (every tile, count in steps {
      every other in pond.neighbors[tile] { steps[other] <= count + 1 }
    })
    and (every tile, count in steps {
      tile == start or (any other in pond.neighbors[tile] { steps[other] == count - 1 })
    })
}

// No walk beats the count. `route` finds one that matches it, so the count is exact.
pub proof fn no_walk_is_shorter(pond: Pond, walk: [Tile]) {
  require pond.is_walk(walk)
  claim steps_from(pond, walk[0])[walk[walk.size - 1]] <= walk.size - 1

  if walk.size > 1 { no_walk_is_shorter(pond, walk[..walk.size - 1]) }
}

// It's as far there as it is back.
pub proof fn same_both_ways(pond: Pond, one: Tile, other: Tile) {
  require pond.has(one) and pond.has(other)
  claim steps_from(pond, one)[other] == steps_from(pond, other)[one]

  no_further_back(pond, steps_from(pond, one), steps_from(pond, other), one, other, other)
  no_further_back(pond, steps_from(pond, other), steps_from(pond, one), other, one, one)
}
