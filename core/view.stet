// Finds where a path starts to cover places that aren't seen. Nothing is sampled, so no sliver is
// too thin. The floats here are ticks, and their rounding is far less than a piece's margin.

import math { tau }
import vectors { Vec2 }
import ./pieces { Piece, margin }
import ./plane { Along, Offset, ticks_per_millimeter }
import ./route { Route }
import ./sight { Sight }
import ./wedges { wedge_at }

type Vec = Vec2<F64>

// Without this, rounding could put a corner where three edges meet on the wrong side of each.
const slack = 1e-6

pub type View {
  sights: List<Sight>,  // One for each wedge.
  edges: List<Vec>,     // A unit vector along the right edge of each.
} where sights.size > 0 and edges.size == sights.size

pub fn View.new(take sights: List<Sight>) -> View {
  require sights.size > 0

  // The geometry below needs a wedge to be well under half a turn, so a wider one is cut in three.
  if sights.size < 3 {
    sights = List.filled_by(3 * sights.size, third => sights[(third + 1) / 3 % sights.size])
  }

  edges = List.filled_by(sights.size, wedge => {
    bearing = (F64(wedge) - 0.5) * tau / F64(sights.size)
    Vec { x: bearing.cos(), y: bearing.sin() }
  })

  View { sights, edges }
}

// Returns the distance along at which a route starts to cover places that aren't seen, if it does.
pub fn View.first_unseen(self, route: Route) -> Along? {
  reaches = @sights.map(sight => F64(sight.reach(route.longest_gap) * ticks_per_millimeter))
  for piece in route.pieces {
    if @first_unseen_on(piece, reaches) is some(distance) { return distance }
  }

  none
}

// This turns everything about the scanner, so that the piece heads along the x axis.
fn View.first_unseen_on(self, piece: Piece, reaches: [F64]) -> Along? {
  require reaches.size == @edges.size

  length = to_vec(piece.heading).length()
  axis = to_vec(piece.heading).scale(1.0 / length)
  origin = turned(Vec { x: F64(piece.origin.x), y: F64(piece.origin.y) }, axis)
  radius = F64(piece.half_width + margin)
  depth = if piece.shape is :leg(_) { length + F64(margin) } else { radius }
  outline = Rectangle {
    low: origin - Vec { x: F64(margin), y: radius },
    high: origin + Vec { x: depth, y: radius },
  }

  farthest = outline.low.abs().max(outline.high.abs()).length()
  (from, count) = outline.wedges(axis.y.atan2(axis.x), @edges.size)
  var least_x = F64.infinity()
  for unwrapped in from..from + count {
    at = if unwrapped < @edges.size { unwrapped } else { unwrapped - @edges.size }
    if reaches[at] >= farthest { continue }

    left = @edges.get(at + 1) else @edges[0]
    wedge = Wedge { right: turned(@edges[at], axis), left: turned(left, axis), reach: reaches[at] }
    match piece.shape {
      :leg(_) => least_x = min(least_x, wedge.least_unseen_x(outline))
      :bend(next) => {
        if wedge.hides_arc(origin, radius, turned(to_vec(next), axis)) { return piece.start }
      }
    }
  }

  if least_x == F64.infinity() { return none }

  // A place in the margin before a leg is abreast of its start, and likewise at its end.
  piece.start + min(least_x - origin.x, length).floor().to_int_clamped(0, plane.kilometer)
}

// Its edges are unit vectors, and it's seen as far as its reach.
data Wedge { right: Vec, left: Vec, reach: F64 }

fn Wedge.holds(self, place: Vec) -> Bool {
  @right.cross(place) >= -slack and place.cross(@left) >= -slack
}

// Returns the least x of the part of a rectangle that's in this wedge and beyond its reach, or
// infinity if there's none. That's at a corner of the part, and so is on an edge of the wedge or a
// side of the rectangle.
fn Wedge.least_unseen_x(self, outline: Rectangle) -> F64 {
  var least = F64.infinity()
  for edge in [@right, @left] {
    (enter, leave) = outline.crossing(edge)
    near = max(enter, @reach)
    if near <= leave + slack { least = min(least, min(near * edge.x, leave * edge.x)) }
  }

  for y in [outline.low.y, outline.high.y] {
    // A side can be out of reach from its start, and from where it leaves that circle.
    room = @reach * @reach - y * y
    if outline.low.x * outline.low.x > room and @holds(Vec { x: outline.low.x, y }) {
      return outline.low.x
    }

    if room < 0.0 { continue }
    x = max(room.sqrt(), outline.low.x)
    if x <= outline.high.x and @holds(Vec { x, y }) { least = min(least, x) }
  }

  least
}

// Whether any of a bend's arc is in this wedge and beyond its reach. Its farthest place there is on
// an edge of the wedge, straight out from the center, or at an end, which a leg covers too.
fn Wedge.hides_arc(self, center: Vec, radius: F64, next: Vec) -> Bool {
  [@right, @left, center.normalize() else @right].any(ray => {
    room = radius * radius - ray.cross(center) * ray.cross(center)
    if room < 0.0 { return false }

    range = ray.dot(center) + room.sqrt()
    offset = ray.scale(range) - center
    range > @reach and offset.x >= 0.0 and offset.dot(next) <= 0.0 and @holds(ray.scale(range))
  })
}

// Its sides are along the axes.
data Rectangle { low: Vec, high: Vec }

// The ranges at which a line from the scanner enters and leaves. If it misses, the first is
// greater.
fn Rectangle.crossing(self, ray: Vec) -> (F64, F64) {
  (enter_x, leave_x) = ranges_between(@low.x, @high.x, ray.x)
  (enter_y, leave_y) = ranges_between(@low.y, @high.y, ray.y)
  (max(enter_x, enter_y), min(leave_x, leave_y))
}

// The least and the most range for which `range * rate` is from `low` to `high`.
fn ranges_between(low: F64, high: F64, rate: F64) -> (F64, F64) {
  if rate > 0.0 { return (low / rate, high / rate) }
  if rate < 0.0 { return (high / rate, low / rate) }
  end = if low <= 0.0 <= high { F64.infinity() } else { -F64.infinity() }
  (-end, end)
}

// Returns the rightmost wedge that the rectangle is in, and how many it's in, if the x axis has
// this bearing.
fn Rectangle.wedges(self, bearing: F64, wedge_count: Size) -> (Size, Int) {
  require wedge_count > 0
  claim result.0 < wedge_count and result.1 <= wedge_count

  if @low.x <= 0.0 <= @high.x and @low.y <= 0.0 <= @high.y { return (0, wedge_count) }

  // Each corner is less than half a turn from the middle.
  middle = @low.mix(@high, 0.5)
  var right = 0.0, left = 0.0
  for corner in [@low, @high, Vec { x: @low.x, y: @high.y }, Vec { x: @high.x, y: @low.y }] {
    angle = middle.cross(corner).atan2(middle.dot(corner))
    (right, left) = (min(right, angle), max(left, angle))
  }

  center = bearing + middle.y.atan2(middle.x)
  first = wedge_at(center + right, wedge_count)
  last = wedge_at(center + left, wedge_count)
  (first, (last - first).floor_mod(wedge_count) + 1)
}

fn to_vec(offset: Offset) -> Vec { Vec { x: F64(offset.x), y: F64(offset.y) } }

// Where a vector is once the unit vector `axis` has been turned to point along x.
fn turned(vector: Vec, axis: Vec) -> Vec { Vec { x: axis.dot(vector), y: axis.cross(vector) } }
