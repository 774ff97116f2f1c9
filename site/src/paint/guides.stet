// Lines that help to choose a question: the tile that's aimed at, its routes and its ring.
import browser
import ../geometry/tiling { Tiling }
import ../rules/forecast { Stream }
import ../rules/pond { Tile }
import ./brush { Brush, Outline }

// The routes look like a river, which is wider where more of them run together.
pub fn paint_streams(brush: Brush, tiling: Tiling, streams: [Stream], lit_count: Int) {
  for stream in streams {
    (start, end) = (tiling.centers[stream.from], tiling.centers[stream.to])
    unit = (brush.spot(start).unit + brush.spot(end).unit) / 2.0
    if unit < 3.0 { continue }
    share = F64(stream.load) / F64(lit_count)
    brush.pen.begin_path()
    brush.trace_line(start, end)
    brush.stroke("rgb(240 255 250 / 0.5)", 0.6 + unit * 0.05 * share.sqrt())
  }
}

pub fn outline_tiles(brush: Brush, tiling: Tiling, tiles: [Tile], color: Str) {
  outline = Outline(tiling.shape, 0.035)
  for tile in tiles {
    spot = brush.spot(tiling.centers[tile])
    if spot.unit < 1.0 { continue }
    brush.pen.begin_path()
    brush.trace(outline, tiling.frames[tile], spot)
    brush.stroke(color, 1.0 + spot.unit * 0.02)
  }
}
