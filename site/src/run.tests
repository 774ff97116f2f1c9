import ./puzzle { Puzzle, RunNumber }
import ./rules/mark { count_beating }

fn resumed(ledger: Ledger) -> Run { Run.resume(ledger) else panic("these accounts are sound") }

// Asks these tiles, and goes on to the next fish after each catch.
fn played(number: RunNumber, tiles: [Tile]) -> Run {
  var run = resumed(Ledger(number, false))
  for tile in tiles {
    _ = run.ask(tile)
    if run.ledger.is_caught {
      var ledger = run.ledger
      ledger.next_fish()
      run = resumed(ledger)
    }
  }

  run
}

// The purse, the fish caught, the mark, and how many tiles beat it.
fn standing(number: RunNumber, tiles: List<Tile>) -> (Int, Int, Text, Int) {
  run = played(number, tiles)
  beating = count_beating(run.round.hunt.pond, run.round.hunt.lit_tiles(), run.mark)
  (run.ledger.purse(), run.ledger.caught(), run.mark.to_fixed(1), beating)
}

test standing {
  7, []             => (12, 0, "18.2", 14)
  7, [0]            => (11, 0, "14.2", 0)
  7, [0, 0]         => (11, 0, "14.2", 0)
  8, [29]           => (12, 0, "3.1", 2)
  7, [59, 174]      => (16, 2, "90.9", 40)
  7, [59, 174, 130] => (18, 3, "294.2", 0)
}

test "a dark tile can be free" {
  run = played(8, [29])
  expect List.filled_by(85, tile => tile).filter(tile => run.is_free(tile)) == [40, 42]
  expect not run.round.hunt.lit[40] and not run.round.hunt.lit[42]
}

test "the fish go round the ponds" {
  run = played(7, [59, 174, 130, 1011])
  expect run.round.puzzle == Puzzle { water: :pool, number: 7005 } and run.ledger.purse() == 20
}

test "the last question ends the run, unless it's the catch" {
  first_eleven = List.filled_by(11, tile => tile)
  expect played(7, first_eleven).escaped_from() is none
  expect played(7, first_eleven + [59]).ledger.purse() == 3

  var run = played(7, first_eleven + [11])
  expect run.ledger.purse() == 0 and run.escaped_from() == 59
  expect not run.ask(59) and run.ledger.caught() == 0
}

test "accounts that no hunt could have given aren't resumed" {
  (tile, is_catch) = each((-1, false), (85, false), (59, false), (0, true))
  var ledger = Ledger(7, false)
  ledger.enter(tile, false, is_catch)
  expect Run.resume(ledger) is none
}
