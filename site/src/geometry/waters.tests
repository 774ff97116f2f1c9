import ./dial { Dial }

test "no stone that's left out of the bank would be four pixels wide on a laptop" {
  water = each(Water.all)
  left_out = Tiling(water.shape(), 7).centers[water.bank_patch().centers.size..]
  expect not left_out.is_empty()
  for center in left_out { expect Dial { width: 750.0 }.unit_at(center) < 4.0 }
}
