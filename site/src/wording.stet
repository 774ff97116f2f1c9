// What the page says about a hunt.
import ./geometry/waters { Water }
import ./logbook { Catch, Logbook, Verdict }
import ./puzzle { Puzzle }
import ./rules/hunt { Hunt }
import ./rules/pond { Tile }

// People count from 1.
pub fn name_of(tile: Tile) -> Text { "tile {tile + 1}" }

pub fn in_steps(count: Int) -> Text { count.with_noun("step", "steps") }

// The latest answer, and how it compares with the one before.
pub fn news(hunt: Hunt, escaped_from: Tile?) -> Text {
  if escaped_from is some(tile) { return "The purse is empty. It was under {name_of(tile)}." }
  match hunt.clues {
    [] => "Pick any tile, and it will tell you how many steps away the golden fish is."
    [.., last] if last.steps == 0 => "It was under {name_of(last.tile)}."
    [only] => "The fish is {in_steps(only.steps)} from {name_of(only.tile)}."
    [.., before, last] => {
      "{trend(before.steps, last.steps)} The fish is {in_steps(last.steps)} from {name_of(last.tile)}."
    }
  }
}

fn trend(before: Int, now: Int) -> Str {
  if now < before { "Warmer!" } else if now > before { "Colder." } else { "No warmer." }
}

pub fn route_words(route: [Tile]) -> Text {
  [start, _, ..] = route else return "It was in the very middle of the pond."
  "The gold route is a shortest one from {name_of(start)}: {in_steps(route.size - 1)}."
}

pub fn price_words(is_free: Bool) -> Str {
  if is_free { "free" } else { "costs 1" }
}

pub fn beating_words(count: Int?) -> Text {
  match count {
    none => "The tiles that beat it couldn't be counted."
    some(0) => "No tile beats it."
    some(1) => "1 tile beats it, and is free."
    some(many) => "{many.with_commas()} tiles beat it, and are free."
  }
}

expect beating_words(1) == "1 tile beats it, and is free."

pub fn verdict_words(entry: Catch) -> Text {
  match entry.verdict() {
    :won => "You beat the heron, {entry.player} to {entry.heron}!"
    :tied => "You tied with the heron, at {entry.heron} each."
    :lost => "The heron wins, {entry.heron} to {entry.player}."
  }
}

expect verdict_words(Catch { puzzle: Puzzle { water: :pool, number: 1 }, player: 3, heron: 5 })
  == "You beat the heron, 3 to 5!"

pub fn score_words(book: Logbook, water: Water) -> Text {
  if book.catches.is_empty() {
    return "A heron is after the same fish. Catch it in fewer questions."
  }

  tally = Verdict.all.map(verdict => "{book.count(verdict)} {verdict.name}").join(", ")
  best = book.best(water).map(count => " Best here: {count}.") else ""
  "Against the heron: {tally}.{best}"
}
