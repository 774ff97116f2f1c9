// The scaffolding of the proofs in distance.stet. None of this runs.
import ./distance { counts_steps, unreached }
import ./pond { Pond, Tile }

// Walking from `tile` down the counts of `out` to `start` can only raise `back` by one a step.
pub proof fn no_further_back(
  pond: Pond,
  out: [Int],
  back: [Int],
  start: Tile,
  end: Tile,
  tile: Tile,
) {
  require counts_steps(pond, start, out) and counts_steps(pond, end, back) and pond.has(tile)
  require pond.has(start)
  decreases out[tile]
  claim back[start] <= back[tile] + out[tile]

  if pond.neighbors[tile].first_where(other => out[other] == out[tile] - 1) is some(closer) {
    no_further_back(pond, out, back, start, end, closer)
  }
}

// The counts are right as far as `radius`, and nothing beyond it has been reached.
pub spec fn has_spread(pond: Pond, start: Tile, steps: [Int], radius: Int) -> Bool {
  steps.size == pond.size()
    and (every tile, count in steps {
      unreached <= count <= radius and (count == 0) == (tile == start)
    })
    and (every tile, count in steps {
      if 0 <= count < radius {
        every other in pond.neighbors[tile] { 0 <= steps[other] <= count + 1 }
      }
    })
    and (every tile, count in steps {
      if count > 0 {
        any other in pond.neighbors[tile] { steps[other] == count - 1 }
      }
    })
}

// The tiles of `next` are the only ones that have changed, and each is a new neighbor of the ring.
pub spec fn has_grown(
  pond: Pond,
  ring: [Tile],
  count: Int,
  before: [Int],
  after: [Int],
  next: [Tile],
) -> Bool {
  after.size == before.size
    and unreached_count(after) + next.size == unreached_count(before)
    and (every tile in next { pond.has(tile) and after[tile] == count })
    and (every tile in 0..after.size {
      if after[tile] != before[tile] {
        before[tile] == unreached
          and next.has(tile)
          and (any other in pond.neighbors[tile] { ring.has(other) })
      }
    })
}

pub spec fn unreached_count(steps: [Int]) -> Int {
  claim result >= 0

  steps.count(count => count == unreached)
}

pub spec fn is_surrounded(pond: Pond, steps: [Int], tile: Tile) -> Bool {
  every other in pond.neighbors[tile] { steps[other] != unreached }
}

// Once the ripple has stopped, each tile is as reached as the first one, since all are joined to
// it.
pub proof fn ripple_reaches(pond: Pond, steps: [Int], tile: Tile) {
  require steps.size == pond.size() and pond.has(tile)
  require every other, count in steps {
    if count != unreached { is_surrounded(pond, steps, other) }
  }

  decreases tile
  claim (steps[tile] == unreached) == (steps[0] == unreached)

  if pond.neighbors[tile].first_where(other => other < tile) is some(earlier) {
    ripple_reaches(pond, steps, earlier)
  }
}
