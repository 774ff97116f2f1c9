// The water's tiles, and the mossy bank around them.
import browser
import ../geometry/plane { Point, origin }
import ../geometry/tiling { Tiling }
import ./brush { Brush, Outline, Spot }

// A tile is left out if a unit of distance covers fewer pixels than this.
const smallest_unit = 0.9

// The bank goes on forever. Since the tiling looks the same from every tile, one `patch` of it is
// enough, laid around whichever tile is in the middle of the view.
pub fn paint_bank(brush: Brush, tiling: Tiling, patch: Tiling) {
  anchor = tiling.frames[tiling.nearest(brush.lens.inverse().apply(origin))]
  shore = plane.distance(origin, tiling.centers[tiling.centers.size - 1])
  outline = Outline(tiling.shape, 0.06)
  for tile, frame in patch.frames {
    center = anchor.apply(patch.centers[tile])
    spot = brush.spot(center)
    inland = plane.distance(origin, center) - shore
    if spot.unit < 1.5 or inland < -1.5 { continue }
    brush.pen.begin_path()
    brush.trace(outline, anchor.after(frame), spot)
    brush.fill(moss(center, inland))
  }
}

// The moss darkens away from the water. It's mottled by its position, so it stays put in a slide.
fn moss(center: Point, inland: F64) -> Text {
  mottle = (center.angle() * 977.0).sin()
  lightness = max(21.0 - inland * 2.6, 8.0) + mottle * 1.3
  "hsl({(112.0 + mottle * 14.0).round()} 20% {lightness.round_to(1)}%)"
}

pub fn paint_water(brush: Brush, tiling: Tiling, lit: [Bool]) {
  spots = tiling.centers.map(center => brush.spot(center))
  paint_bed(brush, tiling, spots)
  outline = Outline(tiling.shape, 0.035)
  for tile, spot in spots {
    if spot.unit < smallest_unit { continue }
    brush.pen.begin_path()
    brush.trace(outline, tiling.frames[tile], spot)
    glaze(brush, spot, if lit[tile] { lit_water(tile) } else { dark_water(tile) })
  }
}

// This shows in the gaps between the tiles, and covers any of the bank that's under them.
fn paint_bed(brush: Brush, tiling: Tiling, spots: [Spot]) {
  outline = Outline(tiling.shape, -0.04)
  for tile, spot in spots {
    if spot.unit < 1.5 { continue }
    brush.pen.begin_path()
    brush.trace(outline, tiling.frames[tile], spot)
    brush.fill("#041820")
  }
}

pub data Tint { hue: F64, saturation: F64, lightness: F64 }

pub fn Tint.color(self, lighter: F64 = 0.0) -> Text {
  "hsl({@hue.round()} {@saturation.round()}% {(@lightness + lighter).round()}%)"
}

fn lit_water(tile: Int) -> Tint {
  Tint { hue: 176.0 + grain(tile) * 9.0, saturation: 62.0, lightness: 50.0 + grain(tile * 3) * 4.0 }
}

fn dark_water(tile: Int) -> Tint {
  Tint { hue: 205.0 + grain(tile) * 5.0, saturation: 62.0, lightness: 19.0 + grain(tile * 3) * 2.0 }
}

// A number from -1 to 1 that belongs to a tile, so that each has a shade of its own.
fn grain(tile: Int) -> F64 { (F64(tile * tile) * 12.9898).sin() }

// Fills the path. A tile that's large enough catches the light, as glass would.
fn glaze(brush: Brush, spot: Spot, tint: Tint) {
  if spot.unit < 14.0 {
    brush.fill(tint.color())
    return
  }

  (x, y) = (spot.x - spot.unit * 0.2, spot.y - spot.unit * 0.25)
  shine = brush.pen.create_radial_gradient(x, y, 0, x, y, spot.unit * 0.95)
  shine.add_color_stop(0, tint.color(lighter: tint.lightness * 0.2))
  shine.add_color_stop(1, tint.color(lighter: tint.lightness * -0.16))
  brush.pen.fill_style = shine
  brush.pen.fill()
}
