// A puzzle is a pond and a number, which between them decide where the fish hides.
import json { Json }
import random
import ./geometry/waters { Water }
import ./rules/pond { Pond, Tile }

pub data Puzzle { water: Water, number: Int }
pub Puzzle is Json

pub fn fresh(water: Water) -> Puzzle { Puzzle { water, number: Random.below(1_000_000) } }

// A run's number decides all of its puzzles.
pub type RunNumber = Int where 0 <= it <= 999_999

// A new run is never the one that it replaces.
pub fn fresh_run(replaced: RunNumber?) -> RunNumber {
  loop {
    number = Random.below(1_000_000)
    if replaced != number { return number }
  }
}

pub type Link = absent | broken | good(Puzzle) | run(RunNumber)

// Reads the parts of an address such as "?pond=lake&fish=42" or "?run=7".
pub fn from_address(water: Str?, number: Str?, run: Str? = none) -> Link {
  // A link is never passed over in silence, and what a broken one meant is never guessed.
  claim (result is :absent) == (water is none and number is none and run is none)
  claim if result is :good(puzzle) {
    water == puzzle.water.name and number?.to_int() == puzzle.number and run is none
  }

  claim if result is :run(linked) {
    run?.bytes.parse_digits(10) == linked and water is none and number is none
  }

  if run is some(digits) {
    if water is not none or number is not none { return :broken }
    return if run_of(digits) is some(linked) { :run(linked) } else { :broken }
  }

  if water is none and number is none { return :absent }
  if puzzle_of(water, number) is some(puzzle) { :good(puzzle) } else { :broken }
}

fn puzzle_of(water: Str?, number: Str?) -> Puzzle? {
  Puzzle { water: try Water.from_name(try water), number: try (try number).to_int() }
}

fn run_of(digits: Str) -> RunNumber? { RunNumber.of(try digits.bytes.parse_digits(10)) }

pub fn Puzzle.query(self) -> Text { "?pond={@water.name}&fish={@number}" }

// The two parts of a puzzle's link give that same puzzle.
pub proof fn link_reads_back(puzzle: Puzzle) {
  claim from_address(puzzle.water.name, "{puzzle.number}") == :good(puzzle)
}

// The number is scrambled, so that an address doesn't give the fish away.
pub fn Puzzle.fish_in(self, pond: Pond) -> Tile {
  claim pond.has(result)

  var generator = random.new(@number)
  generator.below(pond.size())
}

expect from_address("lake", "42") == :good(Puzzle { water: :lake, number: 42 })
expect from_address("ocean", "42") is :broken
expect from_address("lake", "cod") is :broken
expect from_address("lake", none) is :broken
expect from_address(none, none, run: "0") == :run(0)
expect from_address(none, none, run: each("", "+7", "-0", " 7", "7e1", "1000000")) is :broken
expect from_address("lake", none, run: "7") is :broken
expect from_address(none, "", run: "7") is :broken
