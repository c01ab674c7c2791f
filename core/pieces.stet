// The two shapes that a path is made of, and the places that they cover.

import ./plane { Bounds, Distance, Extent, Offset, Place }

// A piece is taken to be this many ticks larger all round, so that rounding never takes a place off
// its edge.
pub const margin = 1

pub type Shape =
  // A rectangle, from the piece's origin to the end of its heading. The length is rounded up.
  | leg(Extent)
  // A slice of a circle around the origin, outside the turn from the heading to this next one.
  | bend(Offset)

pub data Piece {
  origin: Place,
  start: Distance,  // The origin's distance along the path.
  heading: Offset,
  half_width: Distance,
  shape: Shape,
}

// Returns a place's distance along the path, or none if this piece doesn't cover it.
pub fn Piece.distance_along(self, place: Place) -> Size? {
  offset = place.minus(@origin)
  radius = @half_width + margin

  // This and `aside` are multiplied by the heading's length.
  ahead = offset.dot(@heading)
  match @shape {
    :leg(length) => {
      if not (-margin * length <= ahead <= @heading.length_squared() + margin * length) {
        return none
      }

      aside = i128(offset.dot(@heading.left()))
      if aside * aside > i128(radius * radius) * i128(@heading.length_squared()) { return none }
      @start + min(max(ahead, 0), @heading.length_squared()) / length
    }
    :bend(next) => {
      // The slice's straight edges get their margins from the two legs.
      if ahead < 0 or offset.dot(next) > 0 or offset.length_squared() > radius * radius {
        return none
      }

      @start
    }
  }
}

// This is false only if the piece covers no place in the box.
pub fn Piece.may_cover(self, bounds: Bounds) -> Bool {
  radius = @half_width + margin
  (back, front) = bounds.shadow(@origin, @heading)
  match @shape {
    :leg(length) => {
      if front < -margin * length or back > @heading.length_squared() + margin * length {
        return false
      }

      (right, left) = bounds.shadow(@origin, @heading.left())
      right <= radius * length and left >= -radius * length
    }
    :bend(next) => {
      bounds.nearest_to(@origin).minus(@origin).length_squared() <= radius * radius
        and front >= 0
        and bounds.shadow(@origin, next).0 <= 0
    }
  }
}

// The lesser of two distances along a path, where none means never.
pub fn earlier(a: Size?, b: Size?) -> Size? {
  first = a else return b
  second = b else return a
  min(first, second)
}
