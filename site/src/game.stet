// The hunt that's under way, and the pond that it's in.
import json { Json }
import router
import storage
import ./puzzle { Puzzle, fresh, from_address }
import ./rules/hunt { Clue, Hunt }
import ./rules/pond { Tile }

// Only the questions are saved. Their answers are worked out afresh, so they can't be wrong.
data Progress { puzzle: Puzzle, asked: List<Tile> = [] }
Progress is Json

// Each tab has a hunt of its own, which outlasts a reload.
live saved = storage.slot<Progress?>("hunt", none, area: :tab)

var progress = opening()

pub live current = @progress.puzzle
pub live water = @current.water
pub live tiling = @water.tiling()
pub var hunt = replay(@progress)
pub live lit_tiles = @hunt.lit_tiles()

fn linked_puzzle() -> Puzzle? { from_address(router.query("pond"), router.query("fish")) }

fn opening() -> Progress {
  linked = linked_puzzle()
  if @saved.value is some(earlier) {
    if linked is none or linked == earlier.puzzle { return earlier }
  }

  Progress { puzzle: linked else fresh(:pond) }
}

fn replay(earlier: Progress) -> Hunt {
  var replayed = Hunt(@tiling.pond, earlier.puzzle.fish_in(@tiling.pond))
  for tile in earlier.asked {
    if replayed.pond.has(tile) { _ = replayed.ask(tile) }
  }

  replayed
}

pub fn begin(next: Puzzle) {
  @progress = Progress { puzzle: next }
  @hunt = replay(@progress)
  @saved.set(@progress)

  // Otherwise a reload would go back to the link's fish.
  if linked_puzzle() is not none { router.replace("?") }
}

// Returns none if there was nothing to learn by asking.
pub fn ask(tile: Tile) -> Clue? {
  if not @hunt.ask(tile) { return none }
  @progress.asked.push(tile)
  @saved.set(@progress)
  @hunt.clue_at(tile)
}
