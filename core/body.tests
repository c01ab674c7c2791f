const sedan = Body {
  lowest: Vector { x: -1.0, y: -0.9, z: 0.2 },
  highest: Vector { x: 3.7, y: 0.9, z: 1.5 },
}

type Axis = x | y | z

fn moved(vector: Vector, axis: Axis, to: F64) -> Vector {
  match axis {
    :x => Vector { ..vector, x: to }
    :y => Vector { ..vector, y: to }
    :z => Vector { ..vector, z: to }
  }
}

fn is_accepted(axis: Axis, from: F64, to: F64) -> Bool {
  body = Body { lowest: moved(sedan.lowest, axis, from), highest: moved(sedan.highest, axis, to) }
  to_hull(body) is not none
}

test "a body's numbers have to be finite, and within 30 m once they're rounded" {
  axis = each(Axis.all)
  for good in [30.0, 30.0004] { expect is_accepted(axis, -good, good) }
  for bad in [30.0006, 1e300, F64.infinity(), F64.nan()] {
    expect not is_accepted(axis, 0.0, bad)
    expect not is_accepted(axis, -bad, 0.0)
  }
}

test "each lowest has to be below its highest once they're rounded" {
  axis = each(Axis.all)
  expect is_accepted(axis, 0.0004, 0.0006)
  expect not is_accepted(axis, -1.0, each(-0.9996, -1.0, -2.0))
}

test "each face is inside, to the nearest millimeter, wherever the scanner is" {
  (axis, face, outward) = each(
    (Axis.x, -1.0, -1.0),
    (Axis.x, 3.7, 1.0),
    (Axis.y, -0.9, -1.0),
    (Axis.y, 0.9, 1.0),
    (Axis.z, 0.2, -1.0),
    (Axis.z, 1.5, 1.0),
  )

  // With the second scanner, it matters that the sum is rounded, and not its two parts.
  scanner = each(Vector { x: 1.2, z: 1.8 }, Vector { x: -0.3004, y: 0.5004, z: 1.0004 })
  (beyond, is_inside) =
    each((-0.1, true), (0.0, true), (0.0004, true), (0.0006, false), (2e6, false))
  Vector { x, y, z } = moved(Vector { x: 1.0, y: 0.0, z: 1.0 }, axis, face + outward * beyond)
  measured = Point {
    x: F32(x - scanner.x),
    y: F32(y - scanner.y),
    z: F32(z - scanner.z),
    time: 0.0,
    id: 0,
  }

  expect to_hull(sedan).map(hull => hull.holds(measured, scanner)) == some(is_inside)
}
