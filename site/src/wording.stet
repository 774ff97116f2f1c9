// What the page says about a hunt.
import ./rules/hunt { Hunt }
import ./rules/pond { Tile }

// People count from 1.
pub fn name_of(tile: Tile) -> Text { "tile {tile + 1}" }

pub fn in_steps(count: Int) -> Text { count.with_noun("step", "steps") }

// The latest answer, and how it compares with the one before.
pub fn news(hunt: Hunt) -> Text {
  match hunt.clues {
    [] => "Pick any tile, and it will tell you how many steps away the golden fish is."
    [.., last] if last.steps == 0 => "It was under {name_of(last.tile)}."
    [only] => "The fish is {in_steps(only.steps)} from {name_of(only.tile)}."
    [.., before, last] => {
      "{trend(before.steps, last.steps)} The fish is {in_steps(last.steps)} from {name_of(last.tile)}."
    }
  }
}

fn trend(before: Int, now: Int) -> Str {
  if now < before { "Warmer!" } else if now > before { "Colder." } else { "No warmer." }
}

pub fn route_words(route: [Tile]) -> Text {
  [start, _, ..] = route else return "It was in the very middle of the pond."
  "The gold route is a shortest one from {name_of(start)}: {in_steps(route.size - 1)}."
}
