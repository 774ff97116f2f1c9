// A puzzle that's being played. The pond that's drawn, the hunt in it and what's saved all come
// from one value, so they can't disagree.
import json { Json }
import ./geometry/tiling { Tiling }
import ./puzzle { Puzzle }
import ./rules/hunt { Hunt, same_questions_same_hunt }
import ./rules/pond { Tile }

// Only the questions are saved. Their answers are worked out afresh, so they can't be wrong.
pub data Progress { puzzle: Puzzle, asked: List<Tile> = [] }
pub Progress is Json

pub type Round { pub readonly puzzle: Puzzle, pub readonly tiling: Tiling, pub readonly hunt: Hunt }
  // The hunt is in the pond that's drawn, which is the puzzle's, and it's for the puzzle's fish.
  claim identical(@tiling, @puzzle.water.tiling()) and identical(@hunt.pond, @tiling.pond)
  claim @hunt.hiding_place() == @puzzle.fish_in(@tiling.pond)
  // Until another fish is hidden, no clue is changed or lost.
  claim every method except [begin] {
    @puzzle == old @puzzle and @hunt.clues.starts_with(old @hunt.clues)
  }

// Asks the saved questions again. A save may be damaged, so any that can't be asked are left out.
pub fn Round.new(saved: Progress) -> Round {
  claim result.puzzle == saved.puzzle
  claim every clue in result.hunt.clues { saved.asked.has(clue.tile) }
  claim if result.hunt.could_ask(saved.asked) { result.hunt.questions() == saved.asked }

  tiling = saved.puzzle.water.tiling()
  fish = saved.puzzle.fish_in(tiling.pond)
  var hunt = Hunt(tiling.pond, fish)
  for at, tile in saved.asked {
    invariant if hunt.could_ask(saved.asked) { hunt.questions() == saved.asked[..at] }

    if hunt.pond.has(tile) { _ = hunt.ask(tile) }
  }

  Round { puzzle: saved.puzzle, tiling, hunt }
}

// Hides another fish. The tiles are only laid again if it's in another pond.
pub fn Round.begin(edit self, next: Puzzle) {
  claim @puzzle == next and @hunt.clues.is_empty()

  if next.water != @puzzle.water { @tiling = next.water.tiling() }
  @puzzle = next
  @hunt = Hunt(@tiling.pond, next.fish_in(@tiling.pond))
}

// Returns false, and changes nothing, if there was nothing to learn by asking.
pub fn Round.ask(edit self, tile: Tile) -> Bool {
  require @tiling.pond.has(tile)
  claim result == not ((old @hunt).is_won() or (old @hunt).questions().has(tile))
  claim @puzzle == old @puzzle
  claim if result {
    @hunt.questions() == (old @hunt).questions() + [tile]
  } else {
    identical(self, old self)
  }

  @hunt.ask(tile)
}

pub fn Round.progress(self) -> Progress {
  Progress { puzzle: @puzzle, asked: @hunt.clues.map(clue => clue.tile) }
}

// The same pond, fish, clues and lit tiles come back from a save.
pub proof fn replays_to_itself(round: Round) {
  claim if Round(round.progress()) returns reloaded { identical(reloaded, round) }

  if Round(round.progress()) returns reloaded {
    same_questions_same_hunt(reloaded.hunt, round.hunt)
  }
}

pub proof fn save_reads_back(progress: Progress) {
  claim json.try_decode<Progress>(json.encode(progress)) == progress
}
