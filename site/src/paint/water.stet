// The water's tiles, which are bright if they could hide the fish and dark if not.
import browser
import ../geometry/tiling { Tiling }
import ./brush { Brush, Outline, Spot }

// A tile is left out if a unit of distance covers fewer pixels than this.
const smallest_unit = 0.9

pub fn paint_water(brush: Brush, tiling: Tiling, lit: [Bool]) {
  spots = tiling.centers.map(center => brush.spot(center))
  paint_bed(brush, tiling, spots)
  outline = Outline(tiling.shape, 0.035)
  for tile, spot in spots {
    if spot.unit < smallest_unit { continue }
    brush.pen.begin_path()
    brush.trace(outline, tiling.frames[tile], spot)
    glaze(brush, spot, if lit[tile] { lit_water(tile) } else { dark_water(tile) })
  }
}

// This shows in the gaps between the tiles, and covers any of the bank that's under them.
fn paint_bed(brush: Brush, tiling: Tiling, spots: [Spot]) {
  outline = Outline(tiling.shape, -0.04)
  for tile, spot in spots {
    if spot.unit < 1.5 { continue }
    brush.pen.begin_path()
    brush.trace(outline, tiling.frames[tile], spot)
    brush.fill("#041820")
  }
}

type Tint { hue: F64, saturation: F64, lightness: F64 }

fn Tint.color(self, lighter: F64 = 0.0) -> Text {
  "hsl({@hue.round()} {@saturation.round()}% {(@lightness + lighter).round()}%)"
}

fn lit_water(tile: Int) -> Tint {
  Tint { hue: 176.0 + grain(tile) * 9.0, saturation: 62.0, lightness: 50.0 + grain(tile * 3) * 4.0 }
}

fn dark_water(tile: Int) -> Tint {
  Tint { hue: 205.0 + grain(tile) * 5.0, saturation: 62.0, lightness: 19.0 + grain(tile * 3) * 2.0 }
}

// A number from -1 to 1 that belongs to a tile, so that each has a shade of its own.
fn grain(tile: Int) -> F64 { (F64(tile * tile) * 12.9898).sin() }

// Fills the path. A tile that's large enough catches the light, as glass would.
fn glaze(brush: Brush, spot: Spot, tint: Tint) {
  if spot.unit < 14.0 {
    brush.fill(tint.color())
    return
  }

  (x, y) = (spot.x - spot.unit * 0.2, spot.y - spot.unit * 0.25)
  shine = brush.pen.create_radial_gradient(x, y, 0, x, y, spot.unit * 0.95)
  shine.add_color_stop(0, tint.color(lighter: tint.lightness * 0.2))
  shine.add_color_stop(1, tint.color(lighter: tint.lightness * -0.16))
  brush.pen.fill_style = shine
  brush.pen.fill()
}
