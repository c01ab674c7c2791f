// Asks about a sweep a second time, in the two ways that README.md shows.

import random
import roadsplit { Counts, Motion, Point, Vector }
import ./calls { Outcome, ask }
import ./fixtures {
  ahead, around, around_zero, at, car, car_with_body, driving_at, path, post, road,
}

// Returns the first call's outcome, which both ways have to give again.
fn ask_repeatedly(motion: Motion, sweep: [Point], wedge_count: Size = 360) -> Outcome {
  first = ask(sweep, [path(ahead)], car_with_body, motion, wedge_count)
  expect ask(sweep, [path(ahead)], car_with_body, motion, wedge_count) == first

  others = first.points[..sweep.size - first.counts.own]
  expect ask(others, [path(ahead)], car, Motion {}, wedge_count)
    == Outcome { ..first, counts: Counts { ..first.counts, own: 0 }, points: others }
  first
}

test "a post stays in its place, unless the corrected points are passed as if they were raw" {
  measured = (post(21.5, 0.0) + [at(2.4, 0.0, -0.8)]).map(point => Point { ..point, time: 0.05 })
  first = ask_repeatedly(driving_at(20.0), road() + measured)
  expect first.counts == Counts { ground: 20_520, obstacle: 2, overhead: 0, own: 1 }
  expect first.described()[0] == "blocked 19.00, obstacle 19.50"

  corrected_twice = ask(first.points[..20_522], [path(ahead)], car_with_body, driving_at(20.0))
  expect corrected_twice.answers[0].obstacle_distance == 20.5
}

test "a return that's corrected onto the scanner can be passed again" {
  first = ask_repeatedly(driving_at(16.0), [at(2.0, 0.0, 0.0, time: -0.125)])
  expect first.counts.obstacle == 1
}

test "a return that's corrected to straight behind stays in its wedge" {
  _ = ask_repeatedly(driving_at(16.0), [at(1.5, -0.0, -1.8, time: -0.125)], 7)
}

// With no decimals, numbers often cancel, and a zero has either sign.
fn rounded_vector(most: F64, decimals: Int, edit rng: random.Rng) -> Vector {
  Vector { x, y, z } = around(Vector {}, most, edit rng)
  Vector { x: x.round_to(decimals), y: y.round_to(decimals), z: z.round_to(decimals) }
}

test "asking again gives the same answers, however the car moved" (seed: u64) {
  var rng = random.new(seed)
  decimals = 6 * rng.below(2)
  motion = Motion {
    velocity: rounded_vector(2.0, decimals, edit rng),
    turn_rate: rounded_vector(0.6, decimals, edit rng),
  }

  var sweep = List<Point>()
  for id in 0..rng.below(300) {
    Vector { x, y, z } = rounded_vector(F64(2 + rng.below(6)), decimals, edit rng)
    if x == 0.0 and y == 0.0 and z == 0.0 { continue }
    time = F32(around_zero(1.0, edit rng).round_to(decimals))
    sweep.push(Point { x: F32(x), y: F32(y), z: F32(z), time, id: u32(id) })
  }

  _ = ask_repeatedly(motion, sweep, 1 + rng.below(60))
}
