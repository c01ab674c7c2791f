// The cars, sweeps and paths that the tests of the two calls share.

import random
import roadsplit { Body, Motion, Path, Point, Settings, Vector, Waypoint }

pub const car = Settings {
  scanner: Vector { x: 1.2, z: 1.8 },
  slope_limit: 0.15,
  step_allowance: 0.15,
  headroom: 2.5,
}

pub const sedan = Body {
  lowest: Vector { x: -1.0, y: -0.9, z: 0.2 },
  highest: Vector { x: 3.7, y: 0.9, z: 1.5 },
}

pub const car_with_body = Settings { ..car, body: sedan }

pub fn driving_at(speed: F64) -> Motion { Motion { velocity: Vector { x: speed } } }

// All three coordinates are from the scanner.
pub fn at(x: F32, y: F32, z: F32, time: F32 = 0.0) -> Point { Point { x, y, z, time, id: 0 } }

// The height is from the road under `car`.
pub fn above_road(x: F64, y: F64, height: F64, time: F32 = 0.0) -> Point {
  at(F32(x), F32(y), F32(height - car.scanner.z), time)
}

pub fn post(x: F64, y: F64) -> List<Point> { [above_road(x, y, 0.5), above_road(x, y, 1.0)] }

// A return at each whole degree and meter from 4 to 60, unless it's left out.
pub fn road_without(is_left_out: fn(Int, Int) -> Bool) -> List<Point> {
  var points = List<Point>()
  for degrees in 0..360 {
    bearing = F64(degrees).to_radians()
    for meters in 4..=60 {
      if is_left_out(degrees, meters) { continue }
      points.push(above_road(F64(meters) * bearing.cos(), F64(meters) * bearing.sin(), 0.0))
    }
  }

  points
}

pub fn road() -> List<Point> { road_without((_, _) => false) }

// Gives each point its index as its id.
pub fn numbered(sweep: [Point]) -> List<Point> {
  List.filled_by(sweep.size, index => Point { ..sweep[index], id: u32(index) })
}

pub fn through(corners: [(F64, F64)]) -> List<Waypoint> {
  corners.map(((x, y)) => Waypoint { x, y })
}

pub const ahead = through([(3.0, 0.0), (43.0, 0.0)])
pub const bend = through([(3.0, 0.0), (20.0, 0.0), (20.0, 20.0)])

pub fn path(waypoints: [Waypoint], width: F64 = 2.0, longest_gap: F64 = 5.0) -> Path {
  Path { waypoints, width, longest_gap }
}

pub fn around_zero(most: F64, edit rng: random.Rng) -> F64 { most * (2.0 * rng.float() - 1.0) }

// Each coordinate is within `most` of the center's.
pub fn around(center: Vector, most: F64, edit rng: random.Rng) -> Vector {
  Vector {
    x: center.x + around_zero(most, edit rng),
    y: center.y + around_zero(most, edit rng),
    z: center.z + around_zero(most, edit rng),
  }
}

// This is faster than a car drives or turns, and along all three axes.
pub fn random_motion(edit rng: random.Rng) -> Motion {
  Motion {
    velocity: around(Vector {}, 40.0, edit rng),
    turn_rate: around(Vector {}, 1.5, edit rng),
  }
}
