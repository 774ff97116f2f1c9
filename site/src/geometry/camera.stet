// Which part of the pond is in the middle of the disk, and how that's changing. A camera reads a
// tiling and never edits one, so it can't change which tile is which.
import ../rules/pond { Tile }
import ./glide { Glide }
import ./plane { Isometry, Point, origin }
import ./tiling { Tiling }

// A hold on the pond slips beyond this, since at the rim a pixel's drag would be infinitely long.
const furthest_grip = 0.9

// Speeds are in radii of the disk a second.
const fastest_coast = 3.5
const slowest_coast = 0.02
const friction = 4.5

// A step may be this many radians off the direction that was asked for.
const widest_step = 1.3

type Movement = resting | coasting(velocity: Point) | gliding(legs: List<Glide>, elapsed: F64)

// `lens` takes a point of the pond to where it's seen in the disk.
pub type Camera { pub readonly lens: Isometry, movement: Movement }

pub fn Camera.new() -> Camera { Camera { lens: plane.unmoved, movement: :resting } }

// The point of the pond that's seen at this point of the disk.
pub fn Camera.under(self, seen: Point) -> Point { @lens.inverse().apply(seen) }

// Where a tile's center is seen in the disk.
pub fn Camera.sees(self, tiling: Tiling, tile: Tile) -> Point { @lens.apply(tiling.centers[tile]) }

pub fn Camera.middle(self) -> Point { @under(origin) }

pub fn Camera.is_moving(self) -> Bool { @movement is not :resting }

pub fn Camera.is_coasting(self) -> Bool { @movement is :coasting(_) }

pub fn Camera.stop(edit self) { @movement = :resting }

// Slides the water that's seen at `start` to `end`.
pub fn Camera.drag(edit self, tiling: Tiling, start: Point, end: Point) {
  @stop()
  @slide(tiling, plane.carry(start.within(furthest_grip), end.within(furthest_grip)))
}

pub fn Camera.fling(edit self, velocity: Point) {
  @movement = :coasting(velocity.within(fastest_coast))
}

pub fn Camera.glide_to(edit self, target: Point) {
  @movement = :gliding([glide.direct(@middle(), target)], 0.0)
}

// After a pause, goes to the start of a route, and then follows it to its end.
pub fn Camera.tour(edit self, route: [Point], pause: F64) {
  start = route.first() else return
  legs = [
    glide.rest(@middle(), pause),
    glide.direct(@middle(), start),
    glide.rest(start, 0.4),
    glide.through(route),
  ]
  @movement = :gliding(legs, 0.0)
}

// Where the middle will be once the present glide is over.
pub fn Camera.destination(self) -> Point {
  :gliding([.., last], _) = @movement else return @middle()
  last.point_at(last.seconds)
}

// Glides to the neighbor that lies most nearly in this direction, unless the bank is that way.
pub fn Camera.step(edit self, tiling: Tiling, direction: Point) {
  here = tiling.nearest(@destination())
  recentered = plane.shift(-@sees(tiling, here)).after(@lens)
  var best = here, least_turn = widest_step
  for other in tiling.pond.neighbors[here] {
    turn = (recentered.apply(tiling.centers[other]) / direction).angle().abs()
    if turn < least_turn {
      best = other
      least_turn = turn
    }
  }

  @glide_to(tiling.centers[best])
}

pub fn Camera.advance(edit self, tiling: Tiling, seconds: F64) {
  match copy @movement {
    :resting => return
    :coasting(velocity) => @coast(tiling, velocity, seconds)
    :gliding(legs, elapsed) => @follow(legs, elapsed + seconds)
  }
}

fn Camera.coast(edit self, tiling: Tiling, velocity: Point, seconds: F64) {
  @slide(tiling, plane.shift((velocity * seconds).within(furthest_grip)))
  slowed = velocity * (-friction * seconds).exp()
  @movement = if slowed.length() < slowest_coast { :resting } else { :coasting(slowed) }
}

fn Camera.follow(edit self, legs: [Glide], elapsed: F64) {
  leg = legs.first() else return @stop()
  @center_on(leg.point_at(elapsed))
  if elapsed < leg.seconds {
    @movement = :gliding(copy legs, elapsed)
  } else {
    @follow(legs[1..], elapsed - leg.seconds)
  }
}

// The middle of the view stops at the shore, since there'd be no finding the way back from the
// bank.
fn Camera.slide(edit self, tiling: Tiling, change: Isometry) {
  @lens = change.after(@lens)
  anchor = tiling.centers[tiling.nearest(@middle())]
  gap = plane.distance(anchor, @middle())
  leash = tiling.shape.reach()
  if gap > leash { @center_on(plane.between(anchor, @middle(), leash / gap)) }
}

fn Camera.center_on(edit self, point: Point) {
  @lens = plane.shift(-@lens.apply(point)).after(@lens)
}
