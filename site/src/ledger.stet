// A run's accounts, which are all that's saved of it. They cover the earlier fish by their totals,
// so a long run opens as quickly as a short one.
import json { Json }
import time { Date }
import ./geometry/waters { Water }
import ./puzzle { Puzzle, RunNumber }
import ./round { Progress }
import ./rules/pond { Tile }

pub const opening_purse = 12
pub const reward = 3

pub type Ledger {
  pub readonly number: RunNumber,
  pub readonly is_practice: Bool,
  // The day whose run this is. An ordinary run has none.
  pub readonly day: Date? = none,
  // The fish that were caught before this one.
  pub readonly earlier: Size,
  // The questions that weren't free, in the whole run.
  pub readonly paid: Size,
  // This fish's questions, those of them that were free, and whether the last one caught it.
  pub readonly asked: List<Tile>,
  pub readonly free: List<Tile>,
  pub readonly is_caught: Bool,
}
  // The purse is never overdrawn, not even by a question whose catch would cover it.
  claim @paid <= opening_purse + reward * @earlier
  claim if @is_caught { not @asked.is_empty() }

pub Ledger is Json

pub fn Ledger.new(number: RunNumber, is_practice: Bool, day: Date? = none) -> Ledger {
  claim result.number == number and result.is_practice == is_practice and result.day == day
  claim result.purse() == 12 and result.caught() == 0 and not result.has_question()

  Ledger { number, is_practice, day, earlier: 0, paid: 0, asked: [], free: [], is_caught: false }
}

pub fn Ledger.caught(self) -> Int { @earlier + Int(@is_caught) }

pub fn Ledger.purse(self) -> Int {
  claim result == 12 + 3 * @caught() - @paid and result >= 0

  opening_purse + reward * @caught() - @paid
}

pub fn Ledger.has_ended(self) -> Bool { @purse() == 0 }

pub fn Ledger.has_question(self) -> Bool { @earlier > 0 or not @asked.is_empty() }

// Whether there's anything to lose.
pub fn Ledger.is_under_way(self) -> Bool { @has_question() and not @has_ended() }

pub fn Ledger.puzzle(self) -> Puzzle {
  claim result.number == 1000 * @number + @earlier + 1
  claim result.water == [Water.pool, :pond, :marsh, :lake][@earlier % 4]

  Puzzle { water: Water.all[@earlier % Water.all.size], number: 1000 * @number + @earlier + 1 }
}

pub fn Ledger.progress(self) -> Progress { Progress { puzzle: @puzzle(), asked: @asked } }

pub fn Ledger.enter(edit self, tile: Tile, is_free: Bool, is_catch: Bool) {
  require not @is_caught and not @has_ended()
  claim @paid == old @paid + Int(not is_free) and @caught() == old @caught() + Int(is_catch)

  @asked.push(tile)
  if is_free { @free.push(tile) } else { @paid += 1 }
  @is_caught = is_catch
}

pub fn Ledger.next_fish(edit self) {
  require @is_caught
  claim @purse() == old @purse() and @caught() == old @caught() and @follows(old self)
  claim @earlier == old @earlier + 1 and @asked.is_empty() and @free.is_empty()

  @earlier += 1
  @asked.clear()
  @free.clear()
  @is_caught = false
}

// Whether this is that same run, with nothing refunded or taken back.
pub fn Ledger.follows(self, before: Ledger) -> Bool {
  (@number, @is_practice, @day) == (before.number, before.is_practice, before.day)
    and @paid >= before.paid
    and @caught() >= before.caught()
    and (@earlier > before.earlier
      or (@earlier == before.earlier and @asked.starts_with(before.asked)))
}
