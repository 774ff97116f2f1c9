// The hunt that's shown, which is the tab's own or the run's, and the pond that it's in.
import storage
import ./address
import ./arrival
import ./puzzle { Puzzle, fresh }
import ./round { Progress, Round }
import ./rules/hunt { Clue }
import ./rules/pond { Tile }
import ./runs

// Each tab has a hunt of its own, which outlasts a reload. A page that Back or Forward brings out
// of the browser's cache may find that another has played on.
live saved = storage.slot<Progress?>(
  "hunt",
  none,
  area: :tab,
  on.outside_change: arrival.back_to_changed_hunt(),
)

var round = opening()

pub live own_puzzle = @round.puzzle
pub live own_hunt = @round.hunt

live shown = if runs.shown is some(run) { run.round } else { @round }

pub live current = @shown.puzzle
pub live water = @current.water
pub live tiling = @shown.tiling
pub live hunt = @shown.hunt
pub live lit_tiles = @hunt.lit_tiles()

// Where the fish is, once it has been caught or has got away.
pub live fish: Tile? = if runs.shown?.escaped_from() is some(tile) {
  tile
} else {
  @hunt.caught_at()
}

pub live is_over = @fish is not none

// The page shows the hunt that's saved, so the next save can't erase clues behind the player's
// back. Only a damaged save lists a tile that can't be asked.
tested claim if @saved.value is some(kept) {
  kept.puzzle == @own_puzzle
    and (every tile in kept.asked {
      @own_hunt.clue_at(tile) is not none or @own_hunt.is_won() or not @own_hunt.pond.has(tile)
    })
}

// A saved hunt comes before a link, which has to replace it as any new fish would.
fn opening() -> Round { Round(@saved.value else Progress { puzzle: first_puzzle() }) }

fn first_puzzle() -> Puzzle {
  if address.link() is :good(linked) { linked } else { fresh(:pond) }
}

pub fn reopen() { @round = opening() }

// A link's fish may have no questions yet, and has to outlast the link's place in the address.
pub fn keep() {
  if @saved.value is none { save() }
}

pub fn begin(next: Puzzle) {
  claim after Round.begin(_, _) returned _ { save called }

  @round.begin(next)
  save()
}

// Returns none if nothing was asked.
pub fn ask(tile: Tile) -> Clue? {
  is_asked = if runs.shown is none { ask_own(tile) } else { runs.ask(tile) }
  if is_asked { @hunt.clue_at(tile) } else { none }
}

fn ask_own(tile: Tile) -> Bool {
  claim after Round.ask(_, _) returned true { save called }

  if not @round.ask(tile) { return false }
  save()
  true
}

fn save() { @saved.set(@round.progress()) }
