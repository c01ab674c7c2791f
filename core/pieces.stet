// The two shapes that a path is made of, and the places that they cover.

import ./plane { Along, Bounds, Distance, Extent, Offset, Place }

// A piece is taken to be this many ticks larger all round, so that rounding never takes a place off
// its edge.
pub const margin = 1

pub type Shape =
  // A rectangle, from the piece's origin to the end of its heading. The length is rounded up.
  | leg(Extent)
  // A slice of a circle around the origin, outside the turn from the heading to this next one.
  | bend(Offset)

pub data Piece {
  origin: Place,
  start: Distance,  // The origin's distance along the path.
  heading: Offset,
  half_width: Distance,
  shape: Shape,
}
  where if shape is :leg(length) {
    (length - 1) * (length - 1) < heading.length_squared() <= length * length
  } else {
    true
  }

// Whether a piece covers a place, with no margin.
pub spec fn covers(piece: Piece, place: Place) -> Bool {
  (x, y) = (place.x - piece.origin.x, place.y - piece.origin.y)
  ahead = x * piece.heading.x + y * piece.heading.y
  aside = y * piece.heading.x - x * piece.heading.y
  squared = piece.heading.x * piece.heading.x + piece.heading.y * piece.heading.y
  ahead >= 0 and match piece.shape {
    :leg(_) => ahead <= squared and aside * aside <= piece.half_width * piece.half_width * squared
    :bend(next) => {
      x * next.x + y * next.y <= 0 and x * x + y * y <= piece.half_width * piece.half_width
    }
  }
}

// Whether a distance along the path is more than that of a place that the piece covers.
pub spec fn is_past(distance: Int, piece: Piece, place: Place) -> Bool {
  beyond = distance - piece.start
  ahead =
    (place.x - piece.origin.x) * piece.heading.x + (place.y - piece.origin.y) * piece.heading.y
  squared = piece.heading.x * piece.heading.x + piece.heading.y * piece.heading.y
  beyond > 0 and (piece.shape is :bend(_) or beyond * beyond * squared > ahead * ahead)
}

// Returns a place's distance along the path, or none if this piece doesn't cover it.
pub fn Piece.distance_along(self, place: Place) -> Along? {
  claim if covers(self, place) {
    result is some(distance) and not is_past(distance, self, place)
  }

  claim if result is some(distance) { distance >= @start }

  offset = place.minus(@origin)
  radius = @half_width + margin

  // This and `aside` are multiplied by the heading's length.
  ahead = offset.dot(@heading)
  match @shape {
    :leg(length) => {
      if not (-margin * length <= ahead <= @heading.length_squared() + margin * length) {
        return none
      }

      aside = i128(offset.dot(@heading.left()))
      if aside * aside > i128(radius * radius) * i128(@heading.length_squared()) { return none }
      prove if covers(self, place) { not is_past(@start + ahead / length, self, place) } by {
        quotient_is_not_past(self, place, ahead, length)
      }

      @abreast_of(ahead, length)
    }
    :bend(next) => {
      // The slice's straight edges get their margins from the two legs.
      if ahead < 0 or offset.dot(next) > 0 or offset.length_squared() > radius * radius {
        return none
      }

      @start
    }
  }
}

// Returns a place's least distance along, or none if no piece covers it.
pub fn least_along(pieces: [Piece], place: Place) -> Along? {
  claim every piece in pieces { is_no_later(result, piece.distance_along(place)) }
  claim result is none or any piece in pieces { piece.distance_along(place) == result }

  var least: Along? = none
  for piece in pieces {
    if least is some(distance) and distance <= piece.start { continue }
    least = earlier(least, piece.distance_along(place))
  }

  least
}

// A box around all that the piece covers.
pub fn Piece.bounds(self) -> Bounds {
  claim every place: Place {
    if @distance_along(place) is not none { result.holds(place) }
  } by {
    (offset, radius) = (place.minus(@origin), @half_width + margin)
    if @shape is :leg(length) {
      leg_is_bounded(offset.x, offset.y, @heading.x, @heading.y, length, radius)
      leg_is_bounded(offset.y, offset.x, @heading.y, @heading.x, length, radius)
    } else {
      root_is_within(offset.x, radius, 1, 1)
      root_is_within(offset.y, radius, 1, 1)
    }
  }

  reach = if @shape is :leg(_) { @heading } else { Offset { x: 0, y: 0 } }
  Bounds.along(@origin, reach, @half_width + 3 * margin)
}

// The least and the most that the distance along can be, for a place in the box.
pub fn Piece.stretch_by(self, bounds: Bounds) -> (Along, Along) {
  claim every place: Place {
    if bounds.holds(place) and @distance_along(place) is some(along) {
      result.0 <= along <= result.1
    }
  }

  :leg(length) = @shape else return (@start, @start)
  (back, front) = bounds.shadow(@origin, @heading)
  (@abreast_of(back, length), @abreast_of(front, length))
}

fn Piece.abreast_of(self, ahead: Int, length: Extent) -> Along {
  proved require @heading.length_squared() <= length * length

  @start + min(max(ahead, 0), @heading.length_squared()) / length
}

// This is false only if the piece covers no place in the box.
pub fn Piece.may_cover(self, bounds: Bounds) -> Bool {
  claim result or every place: Place {
    if bounds.holds(place) { @distance_along(place) is none }
  }

  radius = @half_width + margin
  (back, front) = bounds.shadow(@origin, @heading)
  match @shape {
    :leg(length) => {
      if front < -margin * length or back > @heading.length_squared() + margin * length {
        return false
      }

      (right, left) = bounds.shadow(@origin, @heading.left())
      prove every place: Place {
        if @distance_along(place) is not none {
          place.minus(@origin).dot(@heading.left()).abs() <= radius * length
        }
      } by {
        root_is_within(
          place.minus(@origin).dot(@heading.left()),
          radius,
          length,
          @heading.length_squared(),
        )
      }

      right <= radius * length and left >= -radius * length
    }
    :bend(next) => {
      bounds.nearest_to(@origin).minus(@origin).length_squared() <= radius * radius
        and front >= 0
        and bounds.shadow(@origin, next).0 <= 0
    }
  }
}

// Whether `first` is no farther along than `other`, where none means never.
pub spec fn is_no_later(first: Along?, other: Along?) -> Bool {
  if other is some(limit) { first is some(distance) and distance <= limit }
}

// The lesser of two distances along a path, where none means never.
pub fn earlier(a: Along?, b: Along?) -> Along? {
  first = a else return b
  second = b else return a
  min(first, second)
}

pub proof fn nothing_earlier_is_past(first: Along?, piece: Piece, place: Place) {
  require covers(piece, place), is_no_later(first, piece.distance_along(place))
  claim first is some(distance) and not is_past(distance, piece, place)

  if first is some(near) and piece.distance_along(place) is some(far) and near > piece.start {
    squares_keep_order(near - piece.start, far - piece.start, piece.heading.length_squared())
  }
}

proof fn quotient_is_not_past(piece: Piece, place: Place, ahead: Int, length: Int) {
  require ahead >= 0, ahead == place.minus(piece.origin).dot(piece.heading)
  require piece.shape is :leg(rounded_up) and length == rounded_up
  claim not is_past(piece.start + ahead / length, piece, place)

  quotient_is_short(ahead, length, piece.heading.length_squared())
}

proof fn quotient_is_short(ahead: Int, length: Int, squared: Int) {
  require ahead >= 0, length > 0, squared <= length * length
  claim (ahead / length) * (ahead / length) * squared <= ahead * ahead

  squares_keep_order(ahead / length * length, ahead, 1)
}

// The leg goes from (0, 0) to (a, b), and covers (x, y).
proof fn leg_is_bounded(x: Int, y: Int, a: Int, b: Int, length: Int, radius: Int) {
  spec squared = a * a + b * b
  spec ahead = x * a + y * b
  spec aside = y * a - x * b

  require radius >= 0, length > 0, (length - 1) * (length - 1) < squared <= length * length
  require -length <= ahead <= squared + length, aside * aside <= radius * radius * squared

  claim min(a, 0) - radius - 2 <= x <= max(a, 0) + radius + 2

  root_is_within(aside * b, radius, squared, squared * squared)
  prove length * a.abs() <= 2 * squared
  prove (min(a, 0) - 2) * squared <= ahead * a <= (max(a, 0) + 2) * squared
}

proof fn root_is_within(aside: Int, radius: Int, length: Int, squared: Int) {
  require radius >= 0, length > 0, squared <= length * length
  claim if aside * aside <= radius * radius * squared { aside.abs() <= radius * length }

  if aside.abs() > radius * length { squares_keep_order(radius * length + 1, aside.abs(), 1) }
}

proof fn squares_keep_order(small: Int, large: Int, scale: Int) {
  require 0 <= small <= large, scale >= 0
  claim small * small * scale <= large * large * scale
}
