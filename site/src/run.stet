// A run that's being played: its accounts, the hunt for its present fish, and the mark to beat.
import ./ledger { Ledger }
import ./round { Round, replays_to_itself }
import ./rules/mark { beats, mark_of }
import ./rules/pond { Tile }

pub type Run { pub readonly ledger: Ledger, pub readonly round: Round, pub readonly mark: F64 }
  // The accounts are those of the hunt that's shown.
  claim @round.puzzle == @ledger.puzzle() and @round.hunt.questions() == @ledger.asked
  claim @ledger.is_caught == @round.hunt.is_won()
  claim identical(@mark, mark_of(@round.hunt.pond, @round.hunt.lit_tiles()))

// Returns none if the accounts are damaged, so that no hunt could have given them.
pub fn Run.resume(ledger: Ledger) -> Run? {
  claim if result is some(run) { run.ledger == ledger }

  round = Round(ledger.progress())
  if round.progress().asked != ledger.asked or round.hunt.is_won() != ledger.is_caught {
    return none
  }

  mark = mark_of(round.hunt.pond, round.hunt.lit_tiles())
  Run { ledger, round, mark }
}

pub fn Run.is_free(self, tile: Tile) -> Bool {
  require @round.hunt.pond.has(tile)

  // The price goes by the lit tiles alone, and so by the answers so far.
  spec pond = @round.hunt.pond
  spec lit = @round.hunt.lit_tiles()
  claim result == beats(pond, lit, tile, mark_of(pond, lit))

  beats(@round.hunt.pond, @round.hunt.lit_tiles(), tile, @mark)
}

// Returns false, and changes nothing, if the run has ended or there was nothing to learn by asking.
pub fn Run.ask(edit self, tile: Tile) -> Bool {
  require @round.hunt.pond.has(tile)
  spec before = old @ledger
  claim result == (before.purse() > 0 and not before.is_caught and not before.asked.has(tile))
  claim if not result { identical(self, old self) }

  // The question is charged at the price that it had before it was answered.
  spec was_free = (old self).is_free(tile)
  spec is_catch = tile == (old @round).hunt.hiding_place()
  claim if result {
    @ledger.purse() == before.purse() - Int(not was_free) + 3 * Int(is_catch)
      and @ledger.caught() == before.caught() + Int(is_catch)
      and @ledger.asked == before.asked + [tile]
      and @ledger.free == (if was_free { before.free + [tile] } else { before.free })
  }

  // Nothing is refunded, and neither a catch nor a free question ever ends a run.
  claim @ledger.follows(before)
  claim if result and (is_catch or was_free) { not @ledger.has_ended() }

  if @ledger.has_ended() { return false }
  is_free = @is_free(tile)
  if not @round.ask(tile) { return false }
  @ledger.enter(tile, is_free, @round.hunt.is_won())
  @mark = mark_of(@round.hunt.pond, @round.hunt.lit_tiles())
  true
}

// Where the fish that got away was hiding. That's a secret until the run has ended.
pub fn Run.escaped_from(self) -> Tile? {
  claim result == if @ledger.purse() == 0 { some(@round.hunt.hiding_place()) } else { none }

  if @ledger.has_ended() { @round.puzzle.fish_in(@round.hunt.pond) } else { none }
}

// The same purse, clues and mark come back from a run's accounts.
pub proof fn resumes_as_it_was(run: Run) {
  claim if Run.resume(run.ledger) returns resumed { identical(resumed, some(run)) }

  prove run.ledger.progress() == run.round.progress()

  replays_to_itself(run.round)
}
