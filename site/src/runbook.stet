// What the browser keeps about runs. It's one value, so that a catch and the best that it sets are
// saved together.
import json { Json }
import time { Date }
import ./calendar { run_for }
import ./ledger { Ledger }
import ./puzzle { RunNumber }

pub type Runbook {
  pub readonly kept: Ledger?,
  pub readonly best: Int,
  // The runs in which a question has been asked.
  tried: List<RunNumber>,
}
  claim @best >= 0
  // A first question and a catch each count from that moment.
  claim if @kept is some(ledger) {
    (not ledger.has_question() or @tried.has(ledger.number))
      and (ledger.is_practice or @best >= ledger.caught())
  }
  claim every method { @best >= old @best and @tried.starts_with(old @tried) }
  // Until another run is started, this one only goes forward.
  claim every method except [open, renew] {
    if old @kept is some(before) { @kept is some(now) and now.follows(before) }
  }

pub Runbook is Json

pub fn Runbook.new() -> Runbook { Runbook { kept: none, best: 0, tried: [] } }

// The kept run's number, if starting another would lose anything.
pub fn Runbook.at_stake(self) -> RunNumber? {
  if @kept is some(ledger) and ledger.is_under_way() { ledger.number } else { none }
}

// Makes this the kept run, unless it is already. Returns false, and changes nothing, if another is
// under way and isn't the one that was given up.
pub fn Runbook.open(
  edit self,
  number: RunNumber,
  given_up: RunNumber?,
  today: Date? = none,
) -> Bool {
  spec is_kept = (old @kept)?.number == number
  spec would_lose = old @kept is some(ledger)
    and (ledger.caught() > 0 or ledger.asked.size > 0)
    and ledger.purse() > 0
    and given_up != ledger.number
  spec day = if today is some(date) and run_for(date) == number { today } else { none }
  claim result == (is_kept or not would_lose)
  claim if is_kept or would_lose {
    identical(self, old self)
  } else {
    @kept == Ledger(number, (old @tried).has(number), day: day)
      and @best == old @best
      and @tried == old @tried
  }

  if @kept?.number == number { return true }
  if @at_stake() is not none and @at_stake() != given_up { return false }
  is_todays = today.map(run_for) == number
  @kept = Ledger(number, @tried.has(number), day: if is_todays { today } else { none })
  true
}

// Starts today's run if the kept one is an earlier day's. Returns false, and changes nothing, if
// that one is under way and isn't the one that was given up.
pub fn Runbook.renew(edit self, given_up: RunNumber?, today: Date) -> Bool {
  spec is_earlier = (old @kept)?.day is some(began) and began.day_number() < today.day_number()
  spec is_in_the_way = (old self).at_stake() is some(number) and given_up != number
  claim if not is_earlier { result and identical(self, old self) }
  claim if is_earlier and not is_in_the_way { result and @kept?.number == run_for(today) }
  claim if @kept != old @kept {
    @kept == Ledger(run_for(today), (old @tried).has(run_for(today)), day: today)
  }

  // The date alone never costs anyone an ordinary run, a run that they're playing, or their best.
  claim if old @kept is some(ledger) and ledger.day is none { identical(self, old self) }
  claim if old @kept is some(ledger) and ledger.has_question() and ledger.purse() > 0 {
    given_up == ledger.number or identical(self, old self)
  }

  claim @best == old @best

  if @kept?.day is some(day) and day < today {
    @open(run_for(today), given_up, today: today)
  } else {
    true
  }
}

// Keeps a move that was made from `seen`. Returns false, and changes nothing, if that's no longer
// how the run stands, since the move would erase another tab's.
pub fn Runbook.record(edit self, seen: Ledger, next: Ledger) -> Bool {
  proved require next.follows(seen)
  claim result == (old @kept == seen)
  claim if result { @kept == next } else { identical(self, old self) }
  claim @best
    == if result and not next.is_practice { max(old @best, next.caught()) } else { old @best }
  claim every number in @tried {
    (old @tried).has(number) or (number == next.number and next.has_question())
  }

  if @kept != seen { return false }
  @kept = next
  if next.has_question() and not @tried.has(next.number) { @tried.push(next.number) }
  if not next.is_practice { @best = max(@best, next.caught()) }
  true
}

pub proof fn runbook_reads_back(book: Runbook) {
  claim json.try_decode<Runbook>(json.encode(book)) == book
}
