// The running score against the heron.
import storage
import ./game
import ./logbook { Catch, Logbook }
import ./rules/heron
import ./rules/hunt { Clue }

live saved = storage.slot("logbook", Logbook())
pub live book = @saved.value

// The heron's questions would give the fish away, so there are none until it's caught.
pub live heron_clues: List<Clue> = if game.hunt.is_won() { heron.play(game.hunt).clues } else { [] }

pub live latest = Catch {
  puzzle: game.current,
  player: game.hunt.clues.size,
  heron: @heron_clues.size,
}

pub fn record_catch() {
  entry = @latest
  @saved.change(it => it.add(entry))
}
