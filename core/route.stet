// Rounds and checks a caller's path, and lays it out as pieces.

import ./pieces { Piece }
import ./plane { Bounds, Distance, Extent, Place, kilometer, nowhere, ticks_per_millimeter }
import ./problem { Problem }
import ./profile { Length, Millimeters }
import ./units { to_millimeters }

// A place to drive through, in meters from the scanner at time 0: x forward and y to the left.
pub data Waypoint { x: F64, y: F64 }

// Where the car means to go. Lengths are in meters, and are rounded to the millimeter.
pub data Path {
  // Straight legs join these. One that repeats the one before is skipped.
  waypoints: [Waypoint],
  width: F64,
  // The longest stretch of a wedge with no ground returns that's still taken to be road.
  longest_gap: F64,
}

// A valid path. All but its longest gap is in ticks.
pub data Route {
  pieces: List<Piece>,  // Its legs in order, with a bend between each two.
  length: Distance,
  width: Extent,
  longest_gap: Length,  // This is in millimeters, since it's compared with returns' ranges.
}

pub fn lay_out_all(paths: [Path]) -> List<Route> fails Problem {
  claim succeeds == every path in paths { lay_out(path) is not none }
  claim if succeeds {
    result.size == paths.size
      and every index, laid in result { lay_out(paths[index]) == some(laid) }
  }

  var routes = List<Route>()
  for index, path in paths { routes.push(lay_out(path) else fail :bad_path(index)) }
  routes
}

// Returns none for a bad path.
pub fn lay_out(path: Path) -> Route? {
  width = (try to_path_millimeters(path.width)) * ticks_per_millimeter
  longest_gap = try to_path_millimeters(path.longest_gap)
  if width <= 0 or longest_gap <= 0 { return none }
  half_width = width / 2

  // The lengths are added up as floats, since rounding each of many short legs would add up too.
  var pieces = List<Piece>(), origin = try to_place(try path.waypoints.first()), total = 0.0
  for waypoint in path.waypoints {
    end = try to_place(waypoint)
    heading = end.minus(origin)
    squared = heading.length_squared()
    if squared == 0 { continue }

    start = try to_distance(total)
    if pieces.last()?.heading is some(arriving) {
      pieces.push(Piece { origin, start, heading: arriving, half_width, shape: :bend(heading) })
    }

    length = try Extent.of((squared - 1).isqrt() + 1)
    pieces.push(Piece { origin, start, heading, half_width, shape: :leg(length) })
    total += F64(squared).sqrt()
    origin = end
  }

  if pieces.is_empty() { return none }
  Route { pieces, length: try to_distance(total), width, longest_gap }
}

// A box around all that the route covers.
pub fn Route.bounds(self) -> Bounds {
  claim @fits_in(result)

  var area = nowhere
  for piece in @pieces { area = area.join(piece.bounds()) }
  area
}

// Whether all that the route covers is in the box.
pub spec fn Route.fits_in(self, area: Bounds) -> Bool {
  every piece in @pieces {
    every place: Place {
      if piece.distance_along(place) is not none { area.holds(place) }
    }
  }
}

fn to_place(waypoint: Waypoint) -> Place? {
  x = (try to_path_millimeters(waypoint.x)) * ticks_per_millimeter
  y = (try to_path_millimeters(waypoint.y)) * ticks_per_millimeter
  if x * x + y * y > kilometer * kilometer { return none }
  Place { x: i32(x), y: i32(y) }
}

// Rounds one of a path's numbers. Returns none if it isn't finite, or is then over 1 km.
fn to_path_millimeters(meters: F64) -> Millimeters? {
  claim if result is some(rounded) { rounded.abs() * ticks_per_millimeter <= kilometer }

  rounded = try to_millimeters(meters)
  if rounded.abs() * ticks_per_millimeter <= kilometer { rounded } else { none }
}

fn to_distance(ticks: F64) -> Distance? {
  if ticks > F64(kilometer) { return none }
  ticks.floor().to_int(0, kilometer)
}
