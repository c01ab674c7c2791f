// Splits sweeps in which the scanner sees the car's own body.

import random
import roadsplit { Body, Counts, Motion, Path, Point, Settings, Vector }
import ./calls { ask, blocked, clear_for, expect_refusal, unknown, unknown_path }
import ./fixtures {
  around, around_zero, at, car, car_with_body, driving_at, numbered, path, post, random_motion,
  road, sedan, through,
}

const from_bumper = through([(2.5, 0.0), (42.5, 0.0)])
const over_hood = through([(0.0, 0.0), (40.0, 0.0)])
const paths: List<Path> = [path(from_bumper), path(over_hood)]
const hood: List<Point> = [at(2.0, 0.0, -0.8), at(2.4, 0.0, -0.85)]

test "with no body, the hood blocks the way" {
  seen = ask(road() + hood, paths, car)
  expect seen.counts.obstacle == 2 and seen.counts.own == 0
  expect seen.directions[0] == blocked(0.0, 2.0)
  expect seen.described()[0] == "unknown 0.00"
}

test "with a body, the hood blocks nothing, even a path that covers it" {
  seen = ask(road() + hood, paths, car_with_body)
  expect seen.counts == Counts { ground: 20_520, obstacle: 0, overhead: 0, own: 2 }
  expect seen.directions == [clear_for(60.0); 360]
  expect seen.described() == ["clear 40.00", "clear 40.00"]
}

test "the car's own returns come back last, in their order" {
  sweep = [hood[0], at(9.0, 0.0, 3.0), at(11.0, 0.0, -1.8), hood[1], at(13.0, 0.0, -0.8)]
  seen = ask(numbered(sweep), paths, car_with_body)
  expect seen.points.map(point => point.id) == [2, 4, 1, 0, 3]
  expect seen.counts == Counts { ground: 1, obstacle: 1, overhead: 1, own: 2 }
  expect seen.directions[0] == blocked(11.0, 13.0)
}

const one_own = Counts { ground: 20_520, obstacle: 0, overhead: 0, own: 1 }
const one_obstacle = Counts { ground: 20_520, obstacle: 1, overhead: 0, own: 0 }

test "a return on a face is the car's own" {
  added = each(
    at(2.5, 0.0, -1.0),
    at(2.5004, 0.0, -1.0),
    at(-2.2, 0.0, -1.0),
    at(2.0, 0.9, -0.8),
    at(2.0, 0.0, -0.3),
  )
  expect ask(road() + [added], paths, car_with_body).counts == one_own
}

test "a return a millimeter outside is an obstacle" {
  added =
    each(at(2.501, 0.0, -1.0), at(-2.201, 0.0, -1.0), at(2.0, 0.901, -0.8), at(2.0, 0.0, -0.299))
  expect ask(road() + [added], paths, car_with_body).counts == one_obstacle
}

test "the road under the body is ground" {
  expect ask(road() + [at(2.0, 0.0, -1.8)], paths, car_with_body).counts.ground == 20_521
}

test "the body is from the car's origin, and not from the scanner" {
  off_center = Settings { ..car_with_body, scanner: Vector { x: 1.2, y: 0.5, z: 1.8 } }
  expect ask(road() + [at(2.0, -1.3, -0.8)], paths, off_center).counts == one_own
  expect ask(road() + [at(2.0, 0.5, -0.8)], paths, off_center).counts == one_obstacle
}

test "a post still blocks a path, even just off the bumper" {
  far = ask(road() + hood + post(20.5, 1.0), paths, car_with_body)
  expect far.described()[0] == "blocked 17.47, obstacle 18.00"

  near = ask(road() + hood + post(2.8, 0.0), paths, car_with_body)
  expect near.directions[0] == blocked(0.0, 2.8)
  expect near.described()[0] == "blocked 0.00, obstacle 0.30"
}

test "a direction with only the car's own returns is unknown" {
  seen = ask(hood, paths, car_with_body)
  expect seen.directions == [unknown; 360] and seen.answers == [unknown_path; 2]
}

test "a return is the car's own by where it was measured, and comes back corrected" {
  // The car has since driven 2 m, which leaves the first behind the body and the second inside it.
  sweep = [at(-2.0, 0.0, -0.8, time: -0.125), at(4.0, 0.0, -0.8, time: -0.125)]
  seen = ask(sweep, paths, car_with_body, driving_at(16.0))
  expect seen.counts == Counts { ground: 0, obstacle: 1, overhead: 0, own: 1 }
  expect seen.points == [at(2.0, 0.0, -0.8, time: -0.125), at(-4.0, 0.0, -0.8, time: -0.125)]
}

fn reaching(x: F64, z: F64 = 1.5) -> Settings {
  Settings { ..car_with_body, body: Body { ..sedan, highest: Vector { ..sedan.highest, x, z } } }
}

test "a bad body is refused after the other settings and the motion, and before the points" {
  bad = reaching(each(F64.nan(), -2.0, -0.9996, 30.001))
  sweep = road() + hood + [at(0.0, 0.0, 0.0)]
  expect_refusal(:bad_body, road() + hood, paths, bad)
  expect_refusal(:bad_body, sweep, paths, bad)
  expect_refusal(:bad_motion, sweep, paths, bad, driving_at(F64.nan()))
  expect_refusal(:bad_headroom, sweep, paths, Settings { ..bad, headroom: 0.0 })
}

test "a body can reach 30 m" {
  expect ask(road() + hood, paths, reaching(30.0)).counts.own == 2
}

test "a bad point inside the body is refused, by its index in the whole sweep" {
  bad = each(at(0.0, 0.0, 0.0), at(2.0, 0.0, -0.8, time: F32.nan()), at(2.0, 0.0, -0.8, time: 1e6))
  motion = driving_at(16.0)
  expect_refusal(:bad_point(2), hood + [bad], paths, reaching(3.7, z: 2.0), motion)
}

test "so is one that's too far away once it's corrected" {
  sweep = hood + [at(2.0, 0.0, -0.8, time: 1.0)]
  expect_refusal(:bad_point(2), sweep, paths, car_with_body, driving_at(2e6))
}

fn in_meters(millimeters: [Int]) -> Vector {
  Vector {
    x: F64(millimeters[0]) / 1e3,
    y: F64(millimeters[1]) / 1e3,
    z: F64(millimeters[2]) / 1e3,
  }
}

// The body and the places are drawn in whole millimeters, which say what's inside. The library gets
// them moved by less than half of one.
test "all else is as it would be without the car's own returns, however it moves" (seed: u64) {
  var rng = random.new(seed)
  lowest = [-rng.below(3000), -rng.below(1500), rng.below(600) - 100]
  highest = lowest.map(face => face + 1 + rng.below(6000))
  body = Body {
    lowest: around(in_meters(lowest), 0.00049, edit rng),
    highest: around(in_meters(highest), 0.00049, edit rng),
  }

  scanner = around(Vector { z: 2.0 }, 1.5, edit rng)
  motion = random_motion(edit rng)

  var sweep = List<Point>(), others = List<Point>(), own_ids = List<u32>()
  for id in 0..rng.below(200) {
    // The road is measured at time 0, so that it stays level and the paths get somewhere.
    (place, time) = if rng.below(20) > 0 {
      ([rng.below(50_000) - 5000, rng.below(6000) - 3000, 0].list(), 0.0)
    } else {
      (
        List.filled_by(3, axis => by_a_face(lowest[axis], highest[axis], edit rng)),
        around_zero(0.1, edit rng),
      )
    }

    Vector { x, y, z } = around(in_meters(place), 0.00049, edit rng)
    point = Point {
      x: F32(x - scanner.x),
      y: F32(y - scanner.y),
      z: F32(z - scanner.z),
      time: F32(time),
      id: u32(id),
    }

    sweep.push(point)
    if [0, 1, 2].all(axis => lowest[axis] <= place[axis] <= highest[axis]) {
      own_ids.push(point.id)
    } else {
      others.push(point)
    }
  }

  wedge_count = 1 + rng.below(4)
  seen = ask(sweep, paths, Settings { ..car_with_body, scanner, body }, motion, wedge_count)
  without = ask(others, paths, Settings { ..car, scanner }, motion, wedge_count)
  expect seen.counts == Counts { ..without.counts, own: own_ids.size }
  expect seen.points[..others.size] == without.points
  expect seen.points[others.size..].map(point => point.id) == own_ids
  expect seen.directions == without.directions and seen.answers == without.answers
}

// A place on a face, just inside it, or a millimeter outside.
fn by_a_face(lowest: Int, highest: Int, edit rng: random.Rng) -> Int {
  depth = rng.below(8) - 1
  if rng.below(2) == 0 { lowest + depth } else { highest - depth }
}
