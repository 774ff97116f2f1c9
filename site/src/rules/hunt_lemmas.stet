// The scaffolding of the proofs in hunt.stet. None of this runs.
import ./hunt { Clue, agrees, left_by }
import ./pond { Pond }

pub proof fn counts_lit(pond: Pond, clues: [Clue], lit: [Bool]) {
  require lit.size == pond.size() and clues.all(clue => pond.has(clue.tile))
  require every tile, is_lit in lit { is_lit == clues.all(clue => agrees(pond, clue, tile)) }
  claim lit.count(is_lit => is_lit) == left_by(pond, clues)
}

pub proof fn same_answers_leave_the_same(pond: Pond, one: [Clue], other: [Clue]) {
  require one.size == other.size
  require every at, clue in one {
    pond.has(clue.tile) and clue.tile == other[at].tile and clue.steps == other[at].steps
  }

  claim left_by(pond, one) == left_by(pond, other)

  count_same(
    range_list(0, pond.size()),
    tile => one.all(clue => agrees(pond, clue, tile)),
    tile => other.all(clue => agrees(pond, clue, tile)),
  )
}
