// One hunt for the fish: where it hides, what has been asked, and which tiles are still possible.
import ./distance { steps_from }
import ./hunt_lemmas { counts_lit, same_answers_leave_the_same }
import ./pond { Pond, Tile }

// The answer that a tile gave, and how many tiles that `left` lit. A tile gives only one.
pub data Clue { key tile: Tile, steps: Int, left: Int }

pub type Hunt {
  pub readonly pond: Pond,
  fish: Tile,
  pub readonly clues: List<Clue>,
  // For each tile, whether it's highlighted.
  pub readonly lit: List<Bool>,
}
  claim @pond.has(@fish) and @lit.size == @pond.size()
  // Every answer is true.
  claim every clue in @clues { @pond.has(clue.tile) and agrees(@pond, clue, @fish) }
  // The lit tiles are precisely those that agree with every answer.
  claim every tile, is_lit in @lit {
    is_lit == (every clue in @clues { agrees(@pond, clue, tile) })
  }
  // The light never leads anyone away from the fish, and nobody pays twice for one answer.
  claim @lit[@fish]
  claim every later in 0..@clues.size {
    every earlier in 0..later { @clues[earlier].tile != @clues[later].tile }
  }
  // Nothing is asked after the catch.
  claim every at in 0..@clues.size - 1 { @clues[at].tile != @fish }
  // Each clue counts the tiles that agree with it and with those before it.
  claim every at, clue in @clues { clue.left == left_by(@pond, @clues[..at + 1]) }

// Whether a fish at `tile` would have given this clue.
pub spec fn agrees(pond: Pond, clue: Clue, tile: Tile) -> Bool {
  steps_from(pond, clue.tile)[tile] == clue.steps
}

// How many tiles agree with all of these clues.
pub spec fn left_by(pond: Pond, clues: [Clue]) -> Int {
  range_list(0, pond.size()).count(tile => clues.all(clue => agrees(pond, clue, tile)))
}

pub spec fn Hunt.questions(self) -> [Tile] { @clues.map(clue => clue.tile) }

// Whether a hunt for this fish could have these questions, in this order.
pub spec fn Hunt.could_ask(self, tiles: [Tile]) -> Bool {
  every at, tile in tiles {
    @pond.has(tile)
      and (every earlier in 0..at { tiles[earlier] != tile and tiles[earlier] != @fish })
  }
}

// Only claims can call this, so it gives the rest of the code no way to peek.
pub spec fn Hunt.hiding_place(self) -> Tile { @fish }

spec fn Hunt.true_clue(self, tile: Tile) -> Clue {
  Clue { tile, steps: steps_from(@pond, tile)[@fish], left: @lit.count(is_lit => is_lit) }
}

pub fn Hunt.new(take pond: Pond, fish: Tile) -> Hunt {
  require pond.has(fish)
  claim identical(result.pond, old pond) and result.fish == fish and result.clues.is_empty()

  lit = List.filled(pond.size(), true)
  Hunt { pond, fish, clues: [], lit }
}

// Asks a tile how far away the fish is. Returns false, and changes nothing, if that tile has been
// asked already or the fish has been caught.
pub fn Hunt.ask(edit self, tile: Tile) -> Bool {
  require @pond.has(tile)
  claim result == not ((old self).is_won() or (old @clues).any(clue => clue.tile == tile))
  claim if result { @clues == old @clues + [@true_clue(tile)] } else { identical(self, old self) }
  claim @fish == old @fish and identical(@pond, old @pond)

  // A tile that has gone dark stays dark.
  claim every other, is_lit in @lit {
    if is_lit { (old @lit)[other] }
  }

  // Asking a lit tile is never wasted. It catches the fish, or leaves fewer tiles lit.
  claim if (old @lit)[tile] and not (old self).is_won() {
    result and (@is_won() or @lit.count(is_lit => is_lit) < (old @lit).count(is_lit => is_lit))
  }

  if @is_won() or @clue_at(tile) is not none { return false }
  steps = steps_from(@pond, tile)
  answer = steps[@fish]
  @lit = List.filled_by(@lit.size, other => @lit[other] and steps[other] == answer)
  @clues.push(Clue { tile, steps: answer, left: @lit.count(is_lit => is_lit) })
  proof counts_lit(@pond, @clues, @lit)
  true
}

pub fn Hunt.clue_at(self, tile: Tile) -> Clue? {
  claim every clue in @clues { (clue.tile == tile) == (result == clue) }
  claim if result is some(clue) { @clues.has(clue) }

  @clues.first_where(clue => clue.tile == tile)
}

pub fn Hunt.is_won(self) -> Bool {
  claim result == @clues.any(clue => clue.tile == @fish)

  @clues.any(clue => clue.steps == 0)
}

// Whether there are clues to lose.
pub fn Hunt.is_half_done(self) -> Bool {
  claim result == (@clues.size > 0 and not @questions().has(@fish))

  not @clues.is_empty() and not @is_won()
}

// Where the fish is. That's a secret until it has been caught.
pub fn Hunt.caught_at(self) -> Tile? {
  claim result == if @is_won() { some(@fish) } else { none }
  claim if result is some(found) {
    every tile, is_lit in @lit { is_lit == (tile == found) }
  }

  if @is_won() { @fish } else { none }
}

pub fn Hunt.lit_tiles(self) -> List<Tile> {
  claim every tile: Tile { result.has(tile) == (@pond.has(tile) and @lit[tile]) }
  claim result.size == @lit.count(is_lit => is_lit)

  var tiles = List<Tile>()
  for tile, is_lit in @lit {
    if is_lit { tiles.push(tile) }
  }

  tiles
}

// The same hunt, before anything was asked.
pub fn Hunt.restarted(self) -> Hunt {
  claim identical(result.pond, @pond) and result.fish == @fish and result.clues.is_empty()

  Hunt(@pond, @fish)
}

// A hunt remembers nothing but its questions, so they're all that has to be saved.
pub proof fn same_questions_same_hunt(one: Hunt, other: Hunt) {
  require identical(one.pond, other.pond) and one.fish == other.fish
  require one.questions() == other.questions()
  claim identical(one, other)

  prove every at, clue in one.clues { clue.left == other.clues[at].left } by {
    same_answers_leave_the_same(one.pond, one.clues[..at + 1], other.clues[..at + 1])
  }
}
