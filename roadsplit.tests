import random
import ./core/profile { Class }
import ./tests/calls { Outcome, ask, blocked, clear_for, expect_refusal, unknown }
import ./tests/fixtures { above_road, at, car, driving_at, numbered }

fn with_scanner_at(height: F64) -> Settings { Settings { ..car, scanner: Vector { z: height } } }

// A road ahead with a box on it, a road to the left, and only a sign behind.
fn street() -> List<Point> {
  numbered([
    above_road(-9.0, 0.0, 5.0),
    above_road(12.0, 0.0, 1.0, time: -0.125),
    above_road(0.0, 20.0, 0.0),
    above_road(8.0, 0.0, 0.0, time: -0.125),
  ])
}

test "a sweep is corrected, regrouped and measured" {
  var points = street(), directions = [Direction {}; 4]
  counts = split(car, driving_at(16.0), edit points, edit directions)

  expect counts == Counts { ground: 2, obstacle: 1, overhead: 1 }
  expect points.map(point => point.id) == [2, 3, 1, 0]
  expect points[2] == Point { x: 10.0, y: 0.0, z: -0.8, time: -0.125, id: 1 }
  expect directions == [blocked(6.0, 10.0), clear_for(20.0), unknown, unknown]
}

const stale = clear_for(50.0)

test "an empty sweep leaves nothing clear" {
  var points = List<Point>(), directions = [stale; 2]
  counts = split(car, Motion {}, edit points, edit directions)
  expect counts == Counts { ground: 0, obstacle: 0, overhead: 0 }
  expect directions == [unknown; 2]
}

test "bad settings are refused" {
  bad = each(-0.1, F64.nan(), F64.infinity())
  expect_refusal(:bad_scanner, street(), settings: with_scanner_at(bad))
  expect_refusal(:bad_slope_limit, street(), settings: Settings { ..car, slope_limit: bad })
  expect_refusal(:bad_step_allowance, street(), settings: Settings { ..car, step_allowance: bad })
  expect_refusal(:bad_headroom, street(), settings: Settings { ..car, headroom: bad })
  expect_refusal(:bad_headroom, street(), settings: Settings { ..car, headroom: 0.15 })
}

test "settings are accepted up to their limits, and no further" {
  for settings in [
    Settings { ..car, slope_limit: 0.0, step_allowance: 0.0, headroom: 0.001 },
    Settings { ..car, slope_limit: 1000.0, step_allowance: 999_999.999, headroom: 1e6 },
  ] {
    var points = street(), directions = [stale; 1]
    expect split(settings, Motion {}, edit points, edit directions) succeeds
  }

  for (problem, settings) in [
    (Problem.bad_slope_limit, Settings { ..car, slope_limit: 1000.000001 }),
    (Problem.bad_slope_limit, Settings { ..car, slope_limit: -0.000001 }),
    (Problem.bad_step_allowance, Settings { ..car, step_allowance: -0.001 }),
    (Problem.bad_headroom, Settings { ..car, headroom: 1e6 + 0.001 }),
  ] {
    expect_refusal(problem, street(), settings: settings)
  }
}

test "a slope limit or a step allowance that rounds to 0 is 0" {
  (slope_limit, step_allowance) = each((-0.0000001, -0.0001), (0.0, 0.0))
  settings = Settings { ..car, slope_limit, step_allowance }
  expect split_ahead([(10.0, 0.0), (20.0, 0.0), (30.0, 0.001)], settings)
    == ([:ground, :ground, :obstacle], blocked(20.0, 30.0))
}

test "a scanner that's on the road, or nowhere, is refused" {
  scanner = each(Vector {}, Vector { x: F64.nan(), z: 2.0 }, Vector { y: F64.infinity(), z: 2.0 })
  expect_refusal(:bad_scanner, street(), settings: Settings { ..car, scanner })
}

test "a scanner can be up to 1,000 km above the road, and no higher" {
  (accepted, refused) = each((0.0001, 1.001e6), (1e6, 1e6 + 0.001))
  expect split_ahead([(10.0, 0.0)], with_scanner_at(accepted)) == ([:ground], clear_for(10.0))

  sweep = points_ahead([(10.0, 0.0)], with_scanner_at(refused))
  expect_refusal(:bad_scanner, sweep, settings: with_scanner_at(refused))
}

test "bad motion is refused" {
  bad = Vector { y: each(F64.nan(), F64.infinity()) }
  expect_refusal(:bad_motion, street(), motion: Motion { velocity: bad })
  expect_refusal(:bad_motion, street(), motion: Motion { turn_rate: bad })
}

test "a point that isn't a measurement is refused by its index" {
  bad = each(
    Point { x: F32.nan(), y: 1.0, z: 1.0, time: 0.0, id: 4 },
    Point { x: 1.0, y: 1.0, z: 1.0, time: F32.nan(), id: 4 },
    Point { x: 1.0, y: 1.0, z: 1.0, time: F32.infinity(), id: 4 },
    Point { x: 1.0, y: 2e6, z: 1.0, time: 0.0, id: 4 },
    Point { x: 0.0, y: 0.0, z: 0.0, time: -0.1, id: 4 },
  )

  motion = each(Motion {}, Motion { velocity: Vector { x: 16.0 }, turn_rate: Vector { z: 0.3 } })
  expect_refusal(:bad_point(4), street() + [bad], motion: motion)
}

test "the first bad point is the one that's named" {
  far = Point { x: 2e6, y: 0.0, z: 0.0, time: 0.0, id: 4 }
  placeholder = Point { ..far, x: 0.0 }
  expect_refusal(:bad_point(4), street() + each([far, placeholder], [placeholder, far]))
}

test "there has to be a direction" { expect_refusal(:no_directions, street(), wedge_count: 0) }

test "no numbers at all make it panic or lose a point" (motion: Motion, sweep: List<Point>) {
  var points = copy sweep, directions = [stale; 3]

  // Most drawn times would refuse the sweep, so it's also tried with ones that don't.
  if each(false, true) {
    for edit point in points { point.time = point.time.clamp(-1.0, 1.0) }
  }

  _ = split(car, motion, edit points, edit directions) catch _ {}
  expect points.map(point => point.id).sorted() == sweep.map(point => point.id).sorted()
}

// Splits returns that are straight ahead of a parked car, each given as a distance and a height
// above the road. Returns their classes, in the order given, and what's said of that direction.
fn split_ahead(returns: [(F64, F64)], settings: Settings = car) -> (List<Class>, Direction) {
  split_points(points_ahead(returns, settings), settings)
}

fn points_ahead(returns: [(F64, F64)], settings: Settings = car) -> List<Point> {
  numbered(returns.map(((range, height)) => at(F32(range), 0.0, F32(height - settings.scanner.z))))
}

fn split_points(
  sweep: [Point],
  settings: Settings = car,
  motion: Motion = Motion {},
) -> (List<Class>, Direction) {
  Outcome { counts, points, directions, .. } = ask(sweep, [], settings, motion)
  var classes = List.filled(points.size, Class.obstacle)
  for point in points.first_items(counts.ground) { classes[point.id] = :ground }
  for point in points.last_items(counts.overhead) { classes[point.id] = :overhead }
  (classes, directions[0])
}

// Returns the classes of returns beyond a car that's 15 m ahead. They mustn't change anything else.
fn beyond_a_car(returns: [(F64, F64)]) -> List<Class> {
  approach: List<(F64, F64)> = [(10.0, 0.0), (14.0, 0.0), (15.0, 0.5), (15.0, 1.4)]
  (classes, ahead) = split_ahead(approach + returns)
  expect classes[..approach.size] == [:ground, :ground, :obstacle, :obstacle]
  expect ahead == blocked(14.0, 15.0)
  classes[approach.size..]
}

test "a car that has stopped on a hidden hill is an obstacle" {
  expect beyond_a_car([(60.0, 2.1), (78.0, 3.18), (80.0, 3.7), (80.0, 4.6)])
    == [:obstacle, :obstacle, :obstacle, :obstacle]
}

test "road that's seen under the car ahead leaves the rest hidden" {
  expect beyond_a_car([(17.0, 0.0), (80.0, 3.7), (80.0, 4.6)]) == [:ground, :obstacle, :obstacle]
}

test "exactly the headroom above the steepest hidden road isn't enough" {
  expect beyond_a_car([(24.0, 4.0)]) == [:obstacle]
  expect beyond_a_car([(24.0, 4.001)]) == [:overhead]
}

test "the road is hidden only more than a short run beyond the obstacle" {
  expect beyond_a_car([(16.0, 2.6)]) == [:overhead]
  expect beyond_a_car([(16.001, 2.6)]) == [:obstacle]
}

test "a bridge behind a car is overhead only if road is seen beyond it" {
  expect beyond_a_car([(60.0, 5.0), (100.0, 0.0)]) == [:overhead, :ground]
  expect beyond_a_car([(60.0, 5.0)]) == [:obstacle]
}

test "a bridge has to clear a climb that's expected to go on, though the road beyond is lower" {
  (height, class) = each((6.0, Class.obstacle), (7.5, Class.obstacle), (7.501, Class.overhead))
  (classes, _) =
    split_ahead([(10.0, 0.0), (20.0, 1.0), (25.0, 1.5), (25.0, 2.4), (60.0, height), (100.0, 1.0)])
  expect classes == [:ground, :ground, :ground, :obstacle, class, :ground]
}

test "with no ground, the hidden road starts under the car" {
  (classes, ahead) = split_ahead([(3.0, 1.0), (20.0, 5.5), (20.0, 5.501)])
  expect classes == [:obstacle, :obstacle, :overhead]
  expect ahead == blocked(0.0, 3.0)
}

test "a gantry beyond the last ground is overhead if no obstacle comes first" {
  (classes, ahead) = split_ahead([(30.0, 0.0), (80.0, 5.0)])
  expect classes == [:ground, :overhead]
  expect ahead == clear_for(30.0)
}

test "two returns at the same range and height have one class, whichever comes first" {
  // A beam over a climbing road. It has 2.46 m under it.
  (beam, _) = split_ahead([(10.0, 0.0), (20.0, 1.0), (20.9, 3.55), (20.9, 3.55)])
  expect beam == [:ground, :ground, :obstacle, :obstacle]
}

test "a far bumper isn't ground under a gantry, any more than in the open" {
  bumper_and_window: List<(F64, F64)> = [(30.0, 0.0), (40.0, 0.4), (42.0, 1.2)]
  (classes, ahead) = split_ahead(bumper_and_window + [(41.5, 6.0)])
  expect classes == [:ground, :obstacle, :obstacle, :overhead]
  expect ahead == blocked(30.0, 40.0)
  expect ahead == split_ahead(bumper_and_window).1
}

test "a stopped car blocks its direction if one beam hits it and the next passes under it" {
  stopped: List<(F64, F64)> = [(47.0, 0.0), (60.0, 0.85), (67.0, 0.0)]
  expect split_ahead(stopped) == ([:ground, :obstacle, :ground], blocked(47.0, 60.0))
  expect split_ahead(stopped + [(62.0, 0.85)])
    == ([:ground, :obstacle, :ground, :obstacle], blocked(47.0, 60.0))
}

test "a beam has to pass more than a step below, from wherever the scanner is" {
  (scanner, at_step, past_step) = each((1.8, 0.45, 0.451), (3.0, 0.65, 0.651))
  expect split_ahead([(40.0, 0.0), (50.0, at_step), (60.0, 0.0)], with_scanner_at(scanner))
    == ([:ground, :ground, :ground], clear_for(60.0))
  expect split_ahead([(40.0, 0.0), (50.0, past_step), (60.0, 0.0)], with_scanner_at(scanner))
    == ([:ground, :obstacle, :ground], blocked(40.0, 50.0))
}

test "a beam goes from the scanner at time 0 to the corrected return" {
  (height, class, ahead) =
    each((0.45, Class.ground, clear_for(60.0)), (0.451, Class.obstacle, blocked(40.0, 50.0)))
  measured = points_ahead([(42.0, 0.0), (52.0, height), (62.0, 0.0)])
  sweep = measured.map(point => Point { ..point, time: -0.125 })
  expect split_points(sweep, car, driving_at(16.0)) == ([:ground, class, :ground], ahead)
}

test "a bridge after a crest isn't ground if the road is seen under it" {
  crest: List<(F64, F64)> = [(10.0, 0.0), (20.0, 1.0), (100.0, 1.0)]
  expect split_ahead(crest) == ([:ground, :ground, :ground], clear_for(100.0))
  expect split_ahead(crest + [(60.0, 6.0)])
    == ([:ground, :ground, :ground, :obstacle], blocked(20.0, 60.0))
  expect split_ahead(crest + [(60.0, 7.501)])
    == ([:ground, :ground, :ground, :overhead], clear_for(100.0))
}

test "a reflection from under a puddle leaves the level road before it as ground" {
  expect split_ahead([(10.0, 0.0), (15.0, 0.0), (20.0, 0.0), (30.0, -3.6)])
    == ([:ground, :ground, :ground, :obstacle], blocked(20.0, 30.0))
}

test "a beam in the next wedge doesn't pass under a car" {
  var sweep = points_ahead([(47.0, 0.0), (60.0, 0.85), (67.0, 0.0)])
  sweep[2].y = 1.2
  expect split_points(sweep) == ([:ground, :ground, :ground], clear_for(60.0))
}

test "no direction is clear through something that the road was seen under" (seed: u64) {
  var rng = random.new(seed)
  scanner = 1.0 + 2.0 * rng.float()
  distance = F64(10 + rng.below(100))
  height = 0.2 + 2.3 * rng.float()

  // One beam hits it. Another goes through the gap under it, and on to the road.
  gap = min(height - 0.16, scanner) * (0.1 + 0.8 * rng.float())
  var returns: List<(F64, F64)> = [(distance, height), (distance * scanner / (scanner - gap), 0.0)]
  for _ in 0..rng.below(4) { returns.push((1.0 + 2.0 * distance * rng.float(), 0.0)) }

  (classes, ahead) = split_ahead(returns, with_scanner_at(scanner))
  expect classes[0] == :obstacle and classes[1..].all(class => class == :ground)
  expect ahead.obstacle_distance == F32(distance) and ahead.clear_distance <= F32(distance)
}

// The tests below record the limits that README.md gives.

test "a steep rise from one wedge to the next isn't seen" {
  // These are 20 cm apart, and the second is a meter higher.
  expect ask([above_road(20.0, 0.1, 0.0), above_road(20.0, 0.3, 1.0)]).counts.ground == 2
}

test "a car that only one beam hits is ground, if no beam is seen to pass under it" {
  expect split_ahead([(67.0, 0.0), (80.0, 0.55)]) == ([:ground, :ground], clear_for(80.0))
}

test "so is one that a beam passes under, if a climb is expected to reach it" {
  expect split_ahead([(10.0, 0.0), (20.0, 1.0), (60.0, 1.85), (100.0, 1.0)])
    == ([:ground, :ground, :ground, :ground], clear_for(100.0))
}

test "on a climb, what's low can be overhead within a short run of the first obstacle" {
  expect split_ahead([(46.0, 0.0), (53.5, 0.4), (54.0, 2.8), (63.0, 0.85)]).0
    == [:ground, :obstacle, :overhead, :obstacle]
  expect split_ahead([(10.0, 0.0), (20.0, 1.0), (20.9, 3.55), (20.901, 3.51)]).0
    == [:ground, :ground, :obstacle, :overhead]
}

test "noise in the range of a face can decide whether what's before it is ground" {
  (top_range, clear) = each((45.99, F32(36.0)), (46.01, F32(46.0)))
  (_, ahead) = split_ahead([(36.0, 0.0), (43.0, 0.65), (46.0, 1.05), (top_range, 1.6)])
  expect ahead.verdict == :blocked and ahead.clear_distance == clear
}

test "a sheer drop is ground if its edge's shadow makes it gentle between returns" {
  expect split_ahead([(8.0, 0.0), (9.5, 0.0), (13.0, -0.5)])
    == ([:ground, :ground, :ground], clear_for(13.0))
  expect split_ahead([(8.0, 0.0), (9.5, 0.0), (12.8, -0.5)])
    == ([:ground, :ground, :obstacle], blocked(9.5, 12.8))
}

test "a far wall leaves its direction clear if its beams are more than the headroom apart" {
  expect split_ahead([(50.0, 0.0), (112.0, 0.5), (112.0, 3.001)])
    == ([:ground, :ground, :overhead], clear_for(112.0))
  expect split_ahead([(50.0, 0.0), (112.0, 0.5), (112.0, 3.0)])
    == ([:ground, :obstacle, :overhead], blocked(50.0, 112.0))
}
