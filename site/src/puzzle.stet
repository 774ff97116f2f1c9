// A puzzle is a pond and a number, which between them decide where the fish hides.
import json { Json }
import random
import ./geometry/waters { Water }
import ./rules/pond { Pond, Tile }

pub data Puzzle { water: Water, number: Int }
pub Puzzle is Json

pub fn fresh(water: Water) -> Puzzle { Puzzle { water, number: Random.below(1_000_000) } }

// Reads the two parts of an address such as "?pond=lake&fish=42".
pub fn from_address(water: Str?, number: Str?) -> Puzzle? {
  Puzzle { water: try Water.from_name(try water), number: try (try number).to_int() }
}

pub fn Puzzle.query(self) -> Text { "?pond={@water.name}&fish={@number}" }

// The two parts of a puzzle's link give that same puzzle.
pub proof fn link_reads_back(puzzle: Puzzle) {
  claim from_address(puzzle.water.name, "{puzzle.number}") == puzzle
}

// The number is scrambled, so that an address doesn't give the fish away.
pub fn Puzzle.fish_in(self, pond: Pond) -> Tile {
  claim pond.has(result)

  var generator = random.new(@number)
  generator.below(pond.size())
}

expect from_address("lake", "42") == Puzzle { water: :lake, number: 42 }
expect from_address("ocean", "42") is none
expect from_address("lake", "cod") is none
expect from_address("lake", none) is none
