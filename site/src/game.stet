// The hunt that's under way, and the pond that it's in.
import router
import storage
import ./moves
import ./puzzle { Link, Puzzle, fresh, from_address }
import ./round { Progress, Round }
import ./rules/hunt { Clue }
import ./rules/pond { Tile }

// Each tab has a hunt of its own, which outlasts a reload. A page that Back or Forward brings out
// of the browser's cache may find that another has played on.
live saved = storage.slot<Progress?>("hunt", none, area: :tab, on.outside_change: moves.catch_up())

var round = opening()

pub live current = @round.puzzle
pub live water = @current.water
pub live tiling = @round.tiling
pub live hunt = @round.hunt
pub live lit_tiles = @hunt.lit_tiles()

// The page shows the hunt that's saved, so the next save can't erase clues behind the player's
// back. Only a damaged save lists a tile that can't be asked.
tested claim if @saved.value is some(kept) {
  kept.puzzle == @current
    and (every tile in kept.asked {
      @hunt.clue_at(tile) is not none or @hunt.is_won() or not @hunt.pond.has(tile)
    })
}

pub fn link() -> Link { from_address(router.query("pond"), router.query("fish")) }

// A saved hunt comes before a link, which has to replace it as any new fish would.
fn opening() -> Round { Round(@saved.value else Progress { puzzle: first_puzzle() }) }

fn first_puzzle() -> Puzzle {
  if link() is :good(linked) { linked } else { fresh(:pond) }
}

pub fn reopen() { @round = opening() }

pub fn begin(next: Puzzle) {
  claim after Round.begin(_, _) returned _ { save called }

  @round.begin(next)
  save()

  // Otherwise a reload would go back to the link's fish, or to the notice that it's broken.
  if link() != :absent and link() != :good(next) { router.replace("?") }
}

// Returns none if there was nothing to learn by asking.
pub fn ask(tile: Tile) -> Clue? {
  claim after Round.ask(_, _) returned true { save called }

  if not @round.ask(tile) { return none }
  save()
  @hunt.clue_at(tile)
}

fn save() { @saved.set(@round.progress()) }
