const in_the_pool = Puzzle { water: :pool, number: 42 }

// Its fish is under tile 7.
fn questions_after(asked: List<Tile>) -> List<Tile> {
  Round(Progress { puzzle: in_the_pool, asked }).progress().asked
}

test questions_after {
  []                => []
  [3, 0, 84]        => [3, 0, 84]
  [-1, 3, 85, 3, 0] => [3, 0]
  [3, 7, 0]         => [3, 7]
}
