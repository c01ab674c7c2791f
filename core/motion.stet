// Corrects points for the car's movement during a sweep.

import ./point { Point }

// Three numbers along the car's axes: x forward, y to the left and z up.
pub data Vector { x: F64 = 0.0, y: F64 = 0.0, z: F64 = 0.0 }

// How the car moves, along its own axes. It's taken to be steady for the length of a sweep.
pub data Motion {
  // The velocity of the car's origin, in meters per second.
  velocity: Vector = Vector {},
  // The roll, pitch and yaw rates, in radians per second. A positive z is a left turn.
  turn_rate: Vector = Vector {},
}

pub fn Motion.is_finite(self) -> Bool { @velocity.is_finite() and @turn_rate.is_finite() }

// The motion of something that's fixed to the car at `offset`, which a turn also swings around.
pub fn Motion.at(self, offset: Vector) -> Motion {
  Motion { ..self, velocity: @velocity.plus(@turn_rate.cross(offset)) }
}

// Moves a point to where the scanner would have seen it at time 0. This follows the arc that the
// scanner drove, by Rodrigues' formula and its integral.
pub fn Motion.correct(self, point: Point) -> Point {
  claim result.id == point.id and identical(result.time, point.time)

  seen = Vector { x: point.x, y: point.y, z: point.z }
  travel = @velocity.times(point.time)
  turn = @turn_rate.times(point.time)
  (first, second, third) = arc_factors(turn.length_squared())

  inner = turn.cross(seen.times(second).plus(travel.times(third)))
  bend = turn.cross(seen.times(first).plus(travel.times(second)).plus(inner))
  moved = seen.plus(travel).plus(bend)
  corrected = Point { ..point, x: F32(moved.x), y: F32(moved.y), z: F32(moved.z) }

  // A caller may pass this again, so it mustn't look like a beam that had no return.
  if corrected.is_placeholder() {
    Point { ..corrected, z: F32.smallest_normal() }
  } else {
    corrected
  }
}

// For an angle a, returns sin(a) / a, (1 - cos(a)) / a^2 and (a - sin(a)) / a^3.
fn arc_factors(squared: F64) -> (F64, F64, F64) {
  // The series are quicker, have no 0 / 0, and this close to 0 are more precise than an F32.
  if squared < 0.01 {
    return (
      1.0 - squared * (1.0 / 6.0 - squared * (1.0 / 120.0)),
      1.0 / 2.0 - squared * (1.0 / 24.0 - squared * (1.0 / 720.0)),
      1.0 / 6.0 - squared * (1.0 / 120.0 - squared * (1.0 / 5040.0)),
    )
  }

  angle = squared.sqrt()
  sine_ratio = angle.sin_full_range() / angle
  (sine_ratio, (1.0 - angle.cos_full_range()) / squared, (1.0 - sine_ratio) / squared)
}

pub fn Vector.is_finite(self) -> Bool { @x.is_finite() and @y.is_finite() and @z.is_finite() }

fn Vector.length_squared(self) -> F64 { @x * @x + @y * @y + @z * @z }

fn Vector.plus(self, other: Vector) -> Vector {
  Vector { x: @x + other.x, y: @y + other.y, z: @z + other.z }
}

fn Vector.times(self, factor: F64) -> Vector {
  Vector { x: @x * factor, y: @y * factor, z: @z * factor }
}

fn Vector.cross(self, other: Vector) -> Vector {
  Vector {
    x: @y * other.z - @z * other.y,
    y: @z * other.x - @x * other.z,
    z: @x * other.y - @y * other.x,
  }
}
