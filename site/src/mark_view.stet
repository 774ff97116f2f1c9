// The mark, and how many tiles beat it.
import worker
import ./rules/mark { count_beating }
import ./run { Run }
import ./runs
import ./wording { beating_words }

// Only a run has a mark. The key starts afresh at each move, so no count is shown for another mark.
pub view Mark() {
  if runs.shown is some(run) { <CountedMark run={run} key={run.ledger}/> }
}

view CountedMark(run: Run) {
  var beating = "Counting what beats it…"

  // A worker counts, so that no answer or drag has to wait for it.
  task count {
    (pond, lit, mark) = (run.round.hunt.pond, run.round.hunt.lit_tiles(), run.mark)
    @beating = beating_words(await worker.run(() => count_beating(pond, lit, mark)))
  }

  <p class="mark">"The mark is " <b>{run.mark.to_fixed(1)}</b> ". {@beating}"</p>
}
