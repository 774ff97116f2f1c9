// The ponds that there are to choose from.
import json { Json }
import ./tiling { Shape, Tiling }

pub table Water | title: Str | sides: Int | meeting: Int | rings: Int | tiles: Int {
  pool          | "Pool"     | 7          | 3            | 3          | 85
  pond          | "Pond"     | 7          | 3            | 4          | 232
  marsh         | "Marsh"    | 5          | 4            | 5          | 441
  lake          | "Lake"     | 7          | 3            | 6          | 1625
}

pub Water is Json

pub fn Water.shape(self) -> Shape { Shape { sides: @sides, meeting: @meeting } }

pub fn Water.tiling(self) -> Tiling { Tiling(@shape(), @rings) }

// Enough rings of the bank to reach to within a few pixels of the rim. Pentagons take one more,
// since two tiles that share only a corner are two rings apart.
pub fn Water.bank_patch(self) -> Tiling {
  Tiling(@shape(), if @meeting > 3 { 6 } else { 5 })
}

expect Water.all.all(water => water.tiling().pond.size() == water.tiles)
