// The winning route, with a bead on each tile that counts down the steps to the fish.
import browser
import ../geometry/plane
import ../geometry/tiling { Tiling }
import ../rules/pond { Tile }
import ./brush { Brush }
import ./clues { write_number }

pub fn paint_trail(brush: Brush, tiling: Tiling, route: [Tile]) {
  centers = route.map(tile => tiling.centers[tile])
  for at in 1..centers.size {
    // The last step stops short, to leave the fish its tile.
    reach = if at == centers.size - 1 { 0.52 } else { 1.0 }
    end = plane.between(centers[at - 1], centers[at], reach)
    unit = min(brush.spot(centers[at - 1]).unit, brush.spot(end).unit)
    brush.pen.begin_path()
    brush.trace_line(centers[at - 1], end)
    brush.stroke("rgb(255 201 74 / 0.16)", 4.0 + unit * 0.2)
    brush.stroke("#ffc94a", 1.5 + unit * 0.06)
  }

  for at in 0..centers.size - 1 {
    bead = brush.circle_around(centers[at], 0.22)
    brush.pen.begin_path()
    brush.trace_circle(bead)
    brush.fill("#ffc94a")
    if bead.radius >= 6.0 { write_number(brush, bead, centers.size - 1 - at, "#3a2500") }
  }
}
