// How the disk sits on the canvas. A stone rim surrounds it, with marks that point to whatever is
// too far off to see.
import math { tau }
import ../rules/hunt { Clue }
import ../rules/pond { Tile }
import ./camera { Camera }
import ./plane { Point }
import ./spacing { spread }
import ./tiling { Tiling }

// Lengths are in CSS pixels.
pub data Dial { width: F64 }

pub fn Dial.rim(self) -> F64 { (@width * 0.032).clamp(17.0, 26.0) }

pub fn Dial.radius(self) -> F64 { max(@width / 2.0 - @rim(), 1.0) }

// Converts pixels from the canvas's corner to a point of the disk.
pub fn Dial.in_disk(self, x: F64, y: F64) -> Point { (Point { x, y } - @width / 2.0) / @radius() }

// How many pixels a unit of distance covers, at this point of the disk. A tile is about a unit
// wide.
pub fn Dial.unit_at(self, seen: Point) -> F64 { seen.scale() * @radius() / 2.0 }

// The radius of the pad on a tile that has been asked, as a swimmer would measure it.
pub const pad_radius = 0.4

// A number fits on a pad whose radius is this many pixels.
pub const legible_radius = 6.5

fn Dial.is_legible(self, seen: Point) -> Bool {
  plane.circle_around(seen, pad_radius).1 * @radius() >= legible_radius
}

// A clue that's too small to read is shown again on the rim. Lengths are in radii of the disk.
pub data RimPad { clue: Clue, center: Point, radius: F64 }

fn RimPad.covers(self, point: Point) -> Bool { (point - @center).length() <= @radius }

// Pads that would overlap sit side by side, and if the rim can't hold them all, it has the latest.
pub fn Dial.rim_pads(self, tiling: Tiling, camera: Camera, clues: [Clue]) -> List<RimPad> {
  rim = @rim() / @radius()
  (ring, radius) = (1.0 + rim * 0.56, rim * 0.41)

  // This leaves room for a pad's outline.
  gap = 2.0 * (rim * 0.425 / ring).asin()
  far = clues.filter(clue => not @is_legible(camera.sees(tiling, clue.tile)))
  count = (tau / gap).floor().to_int_clamped(0, far.size)
  shown = far[far.size - count..].sorted_by(clue => direction_of(tiling, camera, clue.tile))
  angles = spread(shown.map(clue => direction_of(tiling, camera, clue.tile)), gap)
  List.filled_by(count, at => RimPad {
    clue: shown[at],
    center: plane.polar(ring, angles[at]),
    radius,
  })
}

// Rounding would make the pads of tiles that are exactly in line change places from frame to frame,
// so each is turned by its own amount, which is far too small to see.
fn direction_of(tiling: Tiling, camera: Camera, tile: Tile) -> F64 {
  (camera.sees(tiling, tile) * plane.polar(1.0, F64(tile) * 1e-11)).angle()
}

pub type Tap = ask(Tile) | visit(Tile) | bank | rim

// A tile has to be this many pixels wide to be asked.
pub table Tool | smallest_target: F64 {
  mouse        | 10.0
  finger       | 26.0
}

// A tap this near to a landmark is taken to mean it.
const snap_pixels = 22.0

// A question is too dear to spend on a slip, so a tap on something small only brings it closer.
pub fn Dial.read_tap(
  self,
  tiling: Tiling,
  camera: Camera,
  point: Point,
  tool: Tool,
  lit: [Tile],
  clues: [Clue],
) -> Tap {
  claim if result is :ask(tile) { tiling.tile_at(camera.under(point)) == tile }

  // A tap on a number on the rim goes to the tile that gave it.
  spec tapped = @rim_pads(tiling, camera, clues).filter(pad => pad.covers(point))
  claim tapped.is_empty() or (any pad in tapped { result == :visit(pad.clue.tile) })

  pads = @rim_pads(tiling, camera, clues)
  if pads.first_where(pad => pad.covers(point)) is some(pad) { return :visit(pad.clue.tile) }

  under = tiling.tile_at(camera.under(point))
  if under is some(tile) {
    if @unit_at(camera.sees(tiling, tile)) >= tool.smallest_target { return :ask(tile) }
  }

  // On the rim, a clue is wherever its pad is.
  target = point.within(1.0)
  var gaps = lit.map(tile => (tile, camera.sees(tiling, tile) - target))
  if point.length() < 1.0 {
    gaps.extend(clues.map(clue => (clue.tile, camera.sees(tiling, clue.tile) - target)))
  } else {
    gaps.extend(pads.map(pad => (pad.clue.tile, pad.center - point)))
  }

  if gaps.min_by(((_, gap)) => gap.length().ordered_bits()) is some((tile, gap)) {
    if gap.length() * @radius() <= snap_pixels { return :visit(tile) }
  }

  if under is some(tile) { :visit(tile) } else if point.length() < 1.0 { :bank } else { :rim }
}
