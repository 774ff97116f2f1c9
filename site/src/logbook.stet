// The fish that the player has caught, and how that compares with the heron.
import json { Json }
import ./geometry/waters { Water }
import ./puzzle { Puzzle }

pub type Verdict = won | tied | lost

// The questions that the player and the heron each needed.
pub data Catch { puzzle: Puzzle, player: Int, heron: Int }
pub Catch is Json

pub fn Catch.verdict(self) -> Verdict {
  if @player < @heron { :won } else if @player == @heron { :tied } else { :lost }
}

// Each catch is filed under its puzzle's link.
pub type Logbook { pub readonly catches: Map<Text, Catch> }
pub Logbook is Json

pub fn Logbook.new() -> Logbook { Logbook { catches: Map() } }

// Only a fish's first catch counts, since anyone could catch it in one question the second time.
pub fn Logbook.add(edit self, entry: Catch) {
  claim every link, earlier in old @catches { @catches.get(link) == earlier }

  // A first catch is filed, and nothing else is.
  spec own_link = entry.puzzle.query()
  claim @catches.get(own_link) == ((old @catches).get(own_link) else entry)
  claim every link, _ in @catches { link == own_link or (old @catches).has(link) }

  link = entry.puzzle.query()
  if not @catches.has(link) { @catches[link] = entry }
}

pub fn Logbook.count(self, verdict: Verdict) -> Int {
  @catches.count((_, entry) => entry.verdict() == verdict)
}

// The fewest questions that a fish in this pond has taken.
pub fn Logbook.best(self, water: Water) -> Int? {
  @catches.values().filter(entry => entry.puzzle.water == water).map(entry => entry.player).min()
}

test "the logbook counts each fish once" {
  var logbook = Logbook()
  for (water, number, player) in [
    (Water.pool, 1, 5),
    (:pool, 2, 4),
    (:lake, 1, 3),
    (:pool, 1, 1),
    (:pool, 3, 6),
  ] {
    logbook.add(Catch { puzzle: Puzzle { water, number }, player, heron: 4 })
  }

  expect Verdict.all.map(verdict => logbook.count(verdict)) == [1, 1, 2]
  expect Water.all.map(water => logbook.best(water)) == [4, none, none, 3]
}
