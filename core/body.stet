// Rounds and checks the car's body, and says which returns are from inside it.

import ./motion { Vector }
import ./point { Point }
import ./profile { Height }
import ./units { to_height }

// A box around the car, along its axes. Both corners are in meters from the car's origin, and are
// rounded to the millimeter. Whatever is inside it or on a face is taken for the car.
pub data Body { lowest: Vector, highest: Vector }

// The farthest that a face can be from the car's origin, in millimeters.
const max_reach = 30_000

// A valid body.
pub type Hull { x: Span, y: Span, z: Span }

// Where the body is along one axis, in millimeters.
data Span { lowest: Height, highest: Height }

// Returns none for a bad body.
pub fn to_hull(body: Body) -> Hull? {
  Hull {
    x: try to_span(body.lowest.x, body.highest.x),
    y: try to_span(body.lowest.y, body.highest.y),
    z: try to_span(body.lowest.z, body.highest.z),
  }
}

// The body moves with the scanner, so this needs the point as it was measured. Once it's corrected,
// a return from a moving car's hood can be meters from the hood.
pub fn Hull.holds(self, measured: Point, scanner: Vector) -> Bool {
  @x.holds(F64(measured.x) + scanner.x)
    and @y.holds(F64(measured.y) + scanner.y)
    and @z.holds(F64(measured.z) + scanner.z)
}

fn to_span(from: F64, to: F64) -> Span? {
  (lowest, highest) = (try to_height(from), try to_height(to))
  if -max_reach <= lowest < highest <= max_reach { Span { lowest, highest } } else { none }
}

fn Span.holds(self, meters: F64) -> Bool {
  to_height(meters) is some(place) and @lowest <= place <= @highest
}
