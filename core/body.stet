// Rounds and checks the car's body, and says which returns are from inside it.

import ./motion { Vector }
import ./point { Point }
import ./profile { Millimeters }
import ./units { rounding_keeps_order, to_millimeters }

// A box around the car, along its axes. Both corners are in meters from the car's origin, and are
// rounded to the millimeter. Whatever is inside it or on a face is taken for the car.
pub data Body { lowest: Vector, highest: Vector }

// The farthest that a face can be from the car's origin, in millimeters.
const max_reach = 30_000

// A valid body.
pub type Hull { x: Span, y: Span, z: Span }

// Where the body is along one axis, in millimeters.
data Span { lowest: Millimeters, highest: Millimeters }

// Returns none for a bad body.
pub fn to_hull(body: Body) -> Hull? {
  claim if is_valid(body) { result is not none }
  claim if result is not none { is_valid_once_rounded(body) }

  Hull {
    x: try to_span(body.lowest.x, body.highest.x),
    y: try to_span(body.lowest.y, body.highest.y),
    z: try to_span(body.lowest.z, body.highest.z),
  }
}

// The body moves with the scanner, so this needs the point as it was measured. Once it's corrected,
// a return from a moving car's hood can be meters from the hood.
pub fn Hull.holds(self, measured: Point, scanner: Vector) -> Bool {
  @x.holds(F64(measured.x) + scanner.x)
    and @y.holds(F64(measured.y) + scanner.y)
    and @z.holds(F64(measured.z) + scanner.z)
}

fn to_span(from: F64, to: F64) -> Span? {
  claim if is_valid_span(from, to) { result is not none }
  claim if result is not none { -30.001 < from < to < 30.001 }

  (lowest, highest) = (try to_millimeters(from), try to_millimeters(to))
  proof rounding_keeps_order(to, from)
  if -max_reach <= lowest < highest <= max_reach { Span { lowest, highest } } else { none }
}

fn Span.holds(self, meters: F64) -> Bool {
  to_millimeters(meters) is some(place) and @lowest <= place <= @highest
}

// **All of the body is the car's own,** and **nothing else is,** but for the rounding of a face and
// of a return, which is half a millimeter each.
pub proof fn holds_just_the_body(body: Body, measured: Point, scanner: Vector) {
  claim if to_hull(body) is some(hull) and is_in_padded_body(0.0, body, measured, scanner) {
    hull.holds(measured, scanner)
  }

  claim if to_hull(body) is some(hull) and hull.holds(measured, scanner) {
    is_in_padded_body(0.00101, body, measured, scanner)
  }

  holds_just_the_span(body.lowest.x, body.highest.x, F64(measured.x) + scanner.x)
  holds_just_the_span(body.lowest.y, body.highest.y, F64(measured.y) + scanner.y)
  holds_just_the_span(body.lowest.z, body.highest.z, F64(measured.z) + scanner.z)
}

proof fn holds_just_the_span(from: F64, to: F64, meters: F64) {
  claim if to_span(from, to) is some(span) and from <= meters <= to { span.holds(meters) }
  claim if to_span(from, to) is some(span) and span.holds(meters) {
    from - 0.00101 <= meters <= to + 0.00101
  }

  rounding_keeps_order(from, meters)
  rounding_keeps_order(meters, to)
}

// Whether a return is at most `margin` meters beyond each face, with nothing rounded.
spec fn is_in_padded_body(margin: F64, body: Body, measured: Point, scanner: Vector) -> Bool {
  body.lowest.x - margin <= F64(measured.x) + scanner.x <= body.highest.x + margin
    and body.lowest.y - margin <= F64(measured.y) + scanner.y <= body.highest.y + margin
    and body.lowest.z - margin <= F64(measured.z) + scanner.z <= body.highest.z + margin
}

pub spec fn is_valid(body: Body) -> Bool {
  is_valid_span(body.lowest.x, body.highest.x)
    and is_valid_span(body.lowest.y, body.highest.y)
    and is_valid_span(body.lowest.z, body.highest.z)
}

// The faces need 2 mm to be sure that they're still apart once both are rounded.
spec fn is_valid_span(from: F64, to: F64) -> Bool {
  -30.0 <= from <= 30.0 and from + 0.002 <= to <= 30.0
}

pub spec fn is_valid_once_rounded(body: Body) -> Bool {
  -30.001 < body.lowest.x < body.highest.x < 30.001
    and -30.001 < body.lowest.y < body.highest.y < 30.001
    and -30.001 < body.lowest.z < body.highest.z < 30.001
}
