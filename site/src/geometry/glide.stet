// A smooth journey through some points of the pond.
import ./plane { Point, between }

pub data Glide { stops: List<Point>, seconds: F64 } where stops.size > 0

// Goes straight there, and takes a little longer if it's far.
pub fn direct(start: Point, end: Point) -> Glide {
  Glide { stops: [start, end], seconds: 0.25 + 0.13 * plane.distance(start, end) }
}

// Where the journey has got to after `elapsed` seconds. It starts and ends gently.
pub fn Glide.point_at(self, elapsed: F64) -> Point {
  time = if elapsed < @seconds { elapsed / @seconds } else { 1.0 }
  along(@stops, time * time * (3.0 - 2.0 * time) * F64(@stops.size - 1))
}

// The point at `position` on a curve through the stops, where 1.5 is halfway from the second to the
// third. The curve cuts each corner a little, as a swimmer would.
pub fn along(stops: [Point], position: F64) -> Point {
  require stops.size > 0

  index = position.round().to_int_clamped(0, stops.size - 1)
  stop = stops[index]
  offset = position - F64(index)
  if stops.size == 1 { return stop }
  if index == 0 { return between(stop, stops[1], offset) }
  if index == stops.size - 1 { return between(stop, stops[index - 1], -offset) }

  fraction = offset + 0.5
  arriving = between(stops[index - 1], stop, 0.5 + fraction / 2.0)
  leaving = between(stop, stops[index + 1], fraction / 2.0)
  between(arriving, leaving, fraction)
}

// Follows a route at a pace that lets each step be counted.
pub fn through(stops: [Point]) -> Glide {
  Glide { stops: copy stops, seconds: 0.2 + 0.55 * F64(stops.size - 1) }
}

pub fn rest(point: Point, seconds: F64) -> Glide { Glide { stops: [point], seconds } }
