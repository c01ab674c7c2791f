// Lays out streets whose answer is known from how they were built, and scans them from a moving
// car. Nothing here classes a return, so it can't share a mistake with the library.

import math { tau }
import random
import roadsplit { Counts, Direction, Motion, Point, Settings, Vector, split }
import ./fixtures { around, around_zero, car, random_motion }

type Truth = ground | obstacle | overhead
type Feature = nothing | box | car | beam | bridge | wall

// One return along a street. Lengths are in meters.
data Mark { range: F64, height: F64, truth: Truth }

// One return of a sweep, from the scanner at time 0.
data Hit { position: Vector, truth: Truth }

// The distance between road returns. It's more than a short run.
const spacing = 1.5

// This is the step allowance, less what rounding to millimeters could add to a rise.
const nearly_a_step = 0.148

// A feature's returns, by their height above the road.
fn Feature.returns(self) -> List<(F64, Truth)> {
  match self {
    :nothing => [(0.0, :ground)]
    :box => [(0.5, :obstacle)]
    :car => [(0.4, :obstacle), (0.9, :obstacle), (1.4, :obstacle)]
    :beam => [(2.49, :obstacle)]
    :bridge => [(2.72, :overhead), (5.0, :overhead)]
    :wall => [(0.5, :obstacle), (2.0, :obstacle), (3.5, :overhead)]
  }
}

// Each stretch has its own grade, of up to 14% either way, and a feature that comes once 5 m of
// that grade have been seen. The street may end in a ditch.
//
// A street is laid again if it would be seen through the start of a climb, which is then no road.
fn lay_street(scanner_height: F64, edit rng: random.Rng) -> List<Mark> {
  stretch_count = rng.below(6)
  loop {
    (marks, new_climbs) = lay_stretches(stretch_count, edit rng)
    if not new_climbs.any(near => is_seen_through(near, marks, scanner_height)) { return marks }
  }
}

// Also returns the road that's in the first 6 m of each climb of over a step per return.
fn lay_stretches(count: Int, edit rng: random.Rng) -> (List<Mark>, List<Mark>) {
  var marks = List<Mark>(), new_climbs = List<Mark>(), range = 0.0, road = 0.0
  for _ in 0..count {
    grade = around_zero(0.14, edit rng)
    feature = Feature.all[rng.below(Feature.all.size)]
    for at, here in [Feature.nothing, :nothing, :nothing, :nothing, :nothing, feature, :nothing] {
      range += spacing
      road += grade * spacing
      if at < 4 and grade * spacing > nearly_a_step {
        new_climbs.push(Mark { range, height: road, truth: :ground })
      }

      for (height, truth) in here.returns() {
        marks.push(Mark { range, height: road + height, truth })
      }
    }
  }

  if rng.below(4) == 0 {
    marks.push(Mark { range: range + spacing, height: road - 0.5, truth: :obstacle })
  }

  (marks, new_climbs)
}

fn is_seen_through(near: Mark, street: [Mark], scanner_height: F64) -> Bool {
  street.any(far => {
    beam = scanner_height + (far.height - scanner_height) * near.range / far.range
    far.range > near.range and near.height - beam > nearly_a_step
  })
}

fn direction_of(street: [Mark]) -> Direction {
  var direction = Direction {}
  for mark in street {
    match mark.truth {
      :ground => direction = Direction { verdict: :clear, clear_distance: F32(mark.range) }
      :obstacle => return Direction {
        ..direction,
        verdict: :blocked,
        obstacle_distance: F32(mark.range),
      }
      :overhead => {}
    }
  }

  direction
}

// Where the scanner sees a fixed position at `time`. It drives the car there in small steps.
fn seen_at(time: F64, position: Vector, motion: Motion, scanner: Vector) -> Vector {
  tick = time / 50.0
  var from_car = plus(position, 1.0, scanner)
  for _ in 0..50 {
    halfway = plus(from_car, tick / 2.0, drift(from_car, motion))
    from_car = plus(from_car, tick, drift(halfway, motion))
  }

  plus(from_car, -1.0, scanner)
}

// How fast something that stands still seems to move, from the car.
fn drift(position: Vector, motion: Motion) -> Vector {
  Motion { velocity, turn_rate } = motion
  Vector {
    x: position.y * turn_rate.z - position.z * turn_rate.y - velocity.x,
    y: position.z * turn_rate.x - position.x * turn_rate.z - velocity.y,
    z: position.x * turn_rate.y - position.y * turn_rate.x - velocity.z,
  }
}

fn plus(start: Vector, factor: F64, step: Vector) -> Vector {
  Vector {
    x: start.x + factor * step.x,
    y: start.y + factor * step.y,
    z: start.z + factor * step.z,
  }
}

test "streets come back as they were built, however the car moves" (seed: u64) {
  var rng = random.new(seed), hits = List<Hit>()
  scanner = around(Vector { z: 2.0 }, 1.5, edit rng)
  settings = Settings { ..car, scanner }
  motion = random_motion(edit rng)

  // Each wedge has a street, whose returns are spread over nearly all of its width.
  var streets = List<List<Mark>>()
  for _ in 0..1 + rng.below(12) { streets.push(lay_street(scanner.z, edit rng)) }
  for wedge, street in streets {
    for Mark { range, height, truth } in street {
      bearing = (F64(wedge) + around_zero(0.499, edit rng)) * tau / F64(streets.size)
      position = Vector {
        x: range * bearing.cos(),
        y: range * bearing.sin(),
        z: height - scanner.z,
      }

      hits.push(Hit { position, truth })
    }
  }

  rng.shuffle(edit hits)
  var points = List<Point>(), directions = List.filled(streets.size, Direction {})
  for id, hit in hits {
    time = F32(around_zero(0.1, edit rng))
    seen = seen_at(time, hit.position, motion, scanner)
    points.push(Point { x: F32(seen.x), y: F32(seen.y), z: F32(seen.z), time, id: u32(id) })
  }

  ids = points.map(point => point.id)
  expect split(settings, motion, edit points, edit directions) == Counts {
    ground: hits.count(hit => hit.truth == :ground),
    obstacle: hits.count(hit => hit.truth == :obstacle),
    overhead: hits.count(hit => hit.truth == :overhead),
  }

  expect points.map(point => point.id) == ids.sorted_by(id => Int(hits[id].truth))
  expect directions == streets.map(street => direction_of(street))
  for point in points {
    Vector { x, y, z } = hits[point.id].position
    expect (x - point.x).abs() + (y - point.y).abs() + (z - point.z).abs() < 2e-4
  }
}
