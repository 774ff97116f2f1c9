// The ponds that there are to choose from.
import ./tiling { Shape, Tiling }

pub table Water | title: Str | sides: Int | meeting: Int | rings: Int {
  pool          | "Pool"     | 7          | 3            | 3
  pond          | "Pond"     | 7          | 3            | 4
  marsh         | "Marsh"    | 5          | 4            | 5
  lake          | "Lake"     | 7          | 3            | 6
}

pub fn Water.shape(self) -> Shape { Shape { sides: @sides, meeting: @meeting } }

pub fn Water.tiling(self) -> Tiling { Tiling(@shape(), @rings) }
