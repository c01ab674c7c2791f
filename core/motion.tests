import random

fn is_at(point: Point, x: F64, y: F64, z: F64) -> Bool {
  x.is_near(point.x, 2e-5) and y.is_near(point.y, 2e-5) and z.is_near(point.z, 2e-5)
}

test "a parked car changes nothing" {
  point = Point { x: 12.3, y: -4.5, z: -1.8, time: 0.07, id: 9 }
  expect Motion {}.correct(point) == point
}

test "what was seen earlier is nearer now" {
  motion = Motion { velocity: Vector { x: 32.0 } }
  point = Point { x: 20.0, y: 1.0, z: -1.0, time: -0.0625, id: 9 }
  expect motion.correct(point) == Point { ..point, x: 18.0 }
}

test "a post stays put while the car drives in a circle" {
  rate = each(-1.5, 0.01, 0.79, 0.81, 6.0)
  time = each(-0.125, 0.03125, 0.125)
  (sine, cosine) = ((rate * time).sin(), (rate * time).cos())
  radius = 20.0 / rate

  // The post is at (50, 7) from the car's origin at time 0, and the scanner 1.5 m ahead of that.
  (ahead, left) = (50.0 - radius * sine, 7.0 - radius * (1.0 - cosine))
  (x, y) = (cosine * ahead + sine * left - 1.5, cosine * left - sine * ahead)
  seen = Point { x: F32(x), y: F32(y), z: -1.0, time: F32(time), id: 0 }

  car = Motion { velocity: Vector { x: 20.0 }, turn_rate: Vector { z: rate } }
  expect is_at(car.at(Vector { x: 1.5, z: 1.8 }).correct(seen), 48.5, 7.0, -1.0)
}

test "it agrees with undoing the motion in tiny steps, about all three axes" (seed: u64) {
  expect_agreement_with_steps(seed)
}

test "so it does in a fast turn" { expect_agreement_with_steps(17362088196298912333) }

fn expect_agreement_with_steps(seed: u64) {
  var rng = random.new(seed)
  velocity = List.filled_by(3, _ => 20.0 * rng.float() - 10.0)
  rate = List.filled_by(3, _ => 2.0 * rng.float() - 1.0)

  // Each step goes by its midpoint. Going by its start would drift more than `is_at` allows.
  var x = 3.0, y = -2.0, z = 1.0
  tick = 0.125 / 10_000.0
  for _ in 0..10_000 {
    mid_x = x + tick / 2.0 * (velocity[0] + rate[1] * z - rate[2] * y)
    mid_y = y + tick / 2.0 * (velocity[1] + rate[2] * x - rate[0] * z)
    mid_z = z + tick / 2.0 * (velocity[2] + rate[0] * y - rate[1] * x)
    x += tick * (velocity[0] + rate[1] * mid_z - rate[2] * mid_y)
    y += tick * (velocity[1] + rate[2] * mid_x - rate[0] * mid_z)
    z += tick * (velocity[2] + rate[0] * mid_y - rate[1] * mid_x)
  }

  motion = Motion {
    velocity: Vector { x: velocity[0], y: velocity[1], z: velocity[2] },
    turn_rate: Vector { x: rate[0], y: rate[1], z: rate[2] },
  }

  expect is_at(motion.correct(Point { x: 3.0, y: -2.0, z: 1.0, time: 0.125, id: 0 }), x, y, z)
}
