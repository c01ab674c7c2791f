// The road as seen from above. Lengths are whole ticks, so that whether a path covers a place
// doesn't depend on float rounding.

import ./point { Point }

// A tick is finer than a path's millimeters, so that rounding a point barely moves it.
pub const ticks_per_millimeter = 10
pub const ticks_per_meter = 1000 * ticks_per_millimeter
pub const kilometer = 1000 * ticks_per_meter

// No path covers anything that's this far from the scanner.
pub const horizon = 2 * kilometer

// All of these are in ticks.
pub type Distance = Int where 0 <= it <= kilometer
pub type Extent = Int where 1 <= it <= kilometer
pub type Coordinate = i32 where -horizon <= it <= horizon
pub type Shift = Int where -2 * horizon <= it <= 2 * horizon

// A distance along a path, in ticks. It's a piece's start, plus some of its length.
pub type Along = Int where 0 <= it <= 2 * kilometer

pub fn ticks_to_meters(ticks: Along) -> F32 { F32(F64(ticks) / F64(ticks_per_meter)) }

// This is from the scanner at time 0, with x forward and y to the left.
pub data Place { x: Coordinate, y: Coordinate }

// The way from one place to another.
pub data Offset { x: Shift, y: Shift }

// Returns none for a point that's too far away for any path to cover.
pub fn place_of(point: Point) -> Place? {
  claim if F64(point.x).abs() <= 2e3 and F64(point.y).abs() <= 2e3 { result is not none }
  claim if result is some(place) {
    is_nearest_tick(place.x, point.x) and is_nearest_tick(place.y, point.y)
  }

  Place { x: try to_coordinate(point.x), y: try to_coordinate(point.y) }
}

fn to_coordinate(meters: F32) -> Coordinate? {
  claim if F64(meters).abs() <= 2e3 { result is not none }
  claim if result is some(ticks) { is_nearest_tick(ticks, meters) }

  i32(try (F64(meters) * F64(ticks_per_meter)).round().to_int(-horizon, horizon))
}

spec fn is_nearest_tick(ticks: Coordinate, meters: F32) -> Bool {
  (F64(ticks) - F64(meters) * 1e4).abs() <= 0.501
}

pub fn Place.minus(self, from: Place) -> Offset { Offset { x: @x - from.x, y: @y - from.y } }

pub fn Offset.dot(self, other: Offset) -> Int { @x * other.x + @y * other.y }

pub fn Offset.length_squared(self) -> Int { @x * @x + @y * @y }

// The same offset, after a quarter turn to the left.
pub fn Offset.left(self) -> Offset { Offset { x: -@y, y: @x } }

// A box whose sides are along the axes.
pub data Bounds { low: Place, high: Place }

pub fn Bounds.holds(self, place: Place) -> Bool {
  @low.x <= place.x <= @high.x and @low.y <= place.y <= @high.y
}

// This holds no place, and joining it to a box changes nothing.
pub const nowhere = Bounds {
  low: Place { x: horizon, y: horizon },
  high: Place { x: -horizon, y: -horizon },
}

pub fn Bounds.join(self, other: Bounds) -> Bounds {
  Bounds {
    low: Place { x: min(@low.x, other.low.x), y: min(@low.y, other.low.y) },
    high: Place { x: max(@high.x, other.high.x), y: max(@high.y, other.high.y) },
  }
}

// The box around a line, and every place that's within `room` of it along both axes.
pub fn Bounds.along(origin: Place, heading: Offset, room: Shift) -> Bounds {
  Bounds {
    low: within_horizon(origin.x + min(heading.x, 0) - room, origin.y + min(heading.y, 0) - room),
    high: within_horizon(origin.x + max(heading.x, 0) + room, origin.y + max(heading.y, 0) + room),
  }
}

fn within_horizon(x: Int, y: Int) -> Place {
  Place { x: i32(x.clamp(-horizon, horizon)), y: i32(y.clamp(-horizon, horizon)) }
}

pub fn Bounds.nearest_to(self, place: Place) -> Place {
  Place { x: min(max(place.x, @low.x), @high.x), y: min(max(place.y, @low.y), @high.y) }
}

// The least and the most that `place.minus(origin).dot(axis)` is for a place in the box.
pub fn Bounds.shadow(self, origin: Place, axis: Offset) -> (Int, Int) {
  claim every place: Place {
    if @holds(place) { result.0 <= place.minus(origin).dot(axis) <= result.1 }
  }

  (low, high) = (@low.minus(origin), @high.minus(origin))
  (a, b) = (low.x * axis.x, high.x * axis.x)
  (c, d) = (low.y * axis.y, high.y * axis.y)
  (min(a, b) + min(c, d), max(a, b) + max(c, d))
}
