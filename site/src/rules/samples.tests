// Small ponds for the tests of the rules.
import ./pond { Pond }

// A loop of five tiles, with a tail of two.
//
//       1 - 3
//     0     |
//       2 - 4 - 5 - 6
pub fn loop_with_tail() -> Pond {
  var pond = Pond()
  pond.lay_tile([0])
  pond.lay_tile([0])
  pond.lay_tile([1])
  pond.lay_tile([2, 3])
  pond.lay_tile([4])
  pond.lay_tile([5])
  pond
}

// A pond of any shape, in which each pair picks the tiles that the next one touches.
pub fn tangle(picks: [(u8, u8)]) -> Pond {
  var pond = Pond()
  for (one, other) in picks {
    pond.lay_tile([Int(one) % pond.size(), Int(other) % pond.size()])
  }

  pond
}
