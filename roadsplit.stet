// Splits one sweep of a spinning laser scanner into ground, obstacles, overhead structures and the
// car's own body.

pub module

// A panic would abort the C++ program, so each index and sum has to be proved.
must only panic explicitly

import ./core/body as bodies { Hull }
import ./core/clearance { Clearance }
import ./core/grouping { is_regrouping, regroup }
import ./core/motion as motions
import ./core/paths as answering { Scene, answer_all, stops_at_obstacles, stops_at_steep_ground }
import ./core/point as laser
import ./core/problem as problems
import ./core/profile { Class, Limits }
import ./core/route { Route, lay_out }
import ./core/settings as car { are_valid, are_valid_once_rounded, check_body, hull_of, to_limits }
import ./core/units { is_in_meters, to_meters }
import ./core/wedges { Spot, Survey, is_within, keeps_rules, locate, survey }

pub type Settings = car.Settings
pub type Problem = problems.Problem
pub type Point = laser.Point
pub type Vector = motions.Vector
pub type Motion = motions.Motion
pub type Body = bodies.Body
pub type Verdict = clearance.Verdict
pub type Counts = grouping.Counts
pub type Waypoint = route.Waypoint
pub type Path = route.Path
pub type PathAnswer = answering.PathAnswer

// What was seen in one wedge. Distances are horizontal, in meters from the scanner.
pub data Direction {
  verdict: Verdict = :unknown,
  // How far ground was seen before any obstacle. It's 0 if none was.
  clear_distance: F32 = 0.0,
  // The distance to the nearest obstacle, if the direction is blocked.
  obstacle_distance: F32? = none,
}

// Corrects `points` to time 0, and regroups them in place: ground, obstacles, overhead and then the
// car's own, each in its original order. Returns the size of each group. Time 0 has to be within
// 1 s of every point's time.
//
// It takes points as they were measured, and would correct an earlier call's a second time. To ask
// again, pass a copy of the raw sweep, or pass the corrected points without the car's own, with no
// motion and no body.
//
// There's one wedge for each item of `directions`, which is filled in. Direction i is centered
// i / size of a turn to the left of straight ahead. Pass it zeroed, or as an earlier call left it.
//
// After a failure the points are untouched, and every direction is unknown.
export fn split(
  settings: Settings,
  motion: Motion,
  edit points: [Point],
  edit directions: [Direction],
) -> Counts fails Problem {
  spec moved = correct_all(old points, settings, motion)
  spec own = correct_all(own_among(old points, settings), settings, motion)
  spec others = correct_all(others_among(old points, settings), settings, motion)

  // **Each point once, in order.**
  claim if succeeds {
    any classes: List<Class> { is_regrouping(points, result, others, classes, own) }
  }

  // **The groups and the distances keep every wedge's rules,** on steep ground, clear stretches,
  // what a beam passes under, headroom, bridges and open road.
  claim if succeeds {
    any spots: List<Spot>, found: Survey {
      spots.size == others.size
        and every index, spot in spots {
          locate(others[index], settings.scanner.z, directions.size) == some(spot)
        }
        and keeps_rules(found, spots, to_limits(settings))
        and is_regrouping(points, result, others, found.classes, own)
        and found.clearances.size == directions.size
        and every wedge, direction in directions { shows(direction, found.clearances[wedge]) }
    }
  }

  // **Never clear past the obstacle,** even once both distances are rounded.
  claim every direction in directions {
    if direction.obstacle_distance is some(distance) { direction.clear_distance <= distance }
  }

  // **No returns means unknown.**
  claim every wedge, direction in directions {
    identical(direction, Direction {}) or any point in others {
      locate(point, settings.scanner.z, directions.size)?.wedge == some(wedge)
    }
  }

  // **A refusal is safe.**
  claim if fails { identical(points, old points) }
  claim if fails {
    every direction in directions { identical(direction, Direction {}) }
  }

  // **A valid sweep is accepted,** and a point that isn't a measurement never is.
  claim if are_valid(settings, motion)
      and directions.size > 0
      and are_measurements(old points, moved, settings, 1e6) {
    succeeds
  }

  claim if succeeds { are_measurements(old points, moved, settings, 1e6 + 0.001) }

  // **Bad settings and bad motion are refused.**
  claim if succeeds {
    directions.size > 0 and are_valid_once_rounded(settings, motion)
  }

  claim if succeeds { to_limits(settings).step < to_limits(settings).headroom }

  // **It never hangs.**
  claim terminates

  // This comes first, so that a caller who misses a failure can't read the last sweep's distances.
  directions.fill(Direction {})

  Findings { sweep, found, .. } = examine(settings, motion, points, directions.size)
  report_all(found.clearances, edit directions)
  regroup(sweep.others, found.classes, sweep.own, edit points)
}

// Does all that `split` does, and also says how far each path is clear, in the item of `answers`
// that has its index. Pass those zeroed, or as an earlier call left them.
//
// It too takes points as they were measured, so don't pass it the array that a call has corrected
// with the same motion. Pass a copy of the raw sweep, or pass the corrected points without the
// car's own, with no motion and no body.
//
// After a failure every path is unknown too, and clear for 0.
export fn split_with_paths(
  settings: Settings,
  motion: Motion,
  edit points: [Point],
  edit directions: [Direction],
  paths: [Path],
  edit answers: [PathAnswer],
) -> Counts fails Problem {
  // **Paths change no point, count or direction.** So all that's claimed of `split` holds here.
  claim if succeeds {
    identical(
      split_copy(settings, motion, old points, old directions),
      (points, directions, result),
    )
  }

  // **A path is never clear past an obstacle,** anywhere across its width.
  claim if succeeds {
    obstacles = points[result.ground..result.ground + result.obstacle]
    every at, answer in answers {
      lay_out(paths[at]) is some(laid) and stops_at_obstacles(answer, laid, obstacles)
    }
  }

  // **Nor past the farther of two ground returns that are too steep.**
  claim if succeeds {
    split_up = Scene {
      ground: points[..result.ground],
      obstacles: points[result.ground..result.ground + result.obstacle],
      scanner_height: settings.scanner.z,
      limits: to_limits(settings),
    }

    every at, answer in answers {
      lay_out(paths[at]) is some(laid) and stops_at_steep_ground(answer, laid, split_up)
    }
  }

  // **It's refused only if `split` would be, or for its paths.**
  claim succeeds
    == (split_copy(settings, motion, old points, old directions) succeeds
      and answers.size == paths.size
      and every path in paths { lay_out(path) is not none })

  // **A refusal is safe.**
  claim if fails {
    identical(points, old points)
      and every direction in directions { identical(direction, Direction {}) }
      and every answer in answers { identical(answer, PathAnswer {}) }
  }

  // **It never hangs.**
  claim terminates

  directions.fill(Direction {})
  answers.fill(PathAnswer {})

  Findings { sweep, found, limits } = examine(settings, motion, points, directions.size)
  if answers.size != paths.size { fail :wrong_answer_count }
  routes = lay_out_all(paths)

  report_all(found.clearances, edit directions)
  counts = regroup(sweep.others, found.classes, sweep.own, edit points)
  scene = Scene {
    ground: points[..counts.ground],
    obstacles: points[counts.ground..counts.ground + counts.obstacle],
    scanner_height: settings.scanner.z,
    limits,
  }

  answer_all(routes, scene, found, edit answers)
  counts
}

// A sweep's corrected points, with the car's own set aside, and a spot for each of the others.
data Sweep { own: List<Point>, others: List<Point>, spots: List<Spot> }

// A sweep, the survey of its points that aren't the car's own, and the limits that it went by.
data Findings { sweep: Sweep, found: Survey, limits: Limits }

// Checks and corrects a sweep, and surveys the points that aren't the car's own. Callers can see
// the order of the checks, since a refusal names the first problem.
fn examine(settings: Settings, motion: Motion, points: [Point], wedge_count: Size) -> Findings
    fails Problem {
  if wedge_count == 0 { fail :no_directions }
  limits = to_limits(settings)
  if not motion.is_finite() { fail :bad_motion }
  hull = check_body(settings)

  sweep = correct_and_divide(points, settings, hull, motion, wedge_count)
  found = survey(sweep.spots, wedge_count, limits)
  Findings { sweep, found, limits }
}

fn correct_and_divide(
  raw: [Point],
  settings: Settings,
  hull: Hull?,
  motion: Motion,
  wedge_count: Size,
) -> Sweep fails Problem {
  require wedge_count > 0
  proved require hull == hull_of(settings)
  spec moved = correct_all(raw, settings, motion)

  claim if are_measurements(raw, moved, settings, 1e6) { succeeds }
  claim if succeeds { are_measurements(raw, moved, settings, 1e6 + 0.001) }
  claim if succeeds {
    identical(result.own, correct_all(own_among(raw, settings), settings, motion))
      and identical(result.others, correct_all(others_among(raw, settings), settings, motion))
      and result.own.size + result.others.size == raw.size
      and are_located(result.others, result.spots, settings, wedge_count)
  }

  // Every point is located, so that a bad one is refused even if it's inside the body.
  scanner_motion = motion.at(settings.scanner)
  var points = raw.map(point => scanner_motion.correct(point))
  var spots = locate_all(raw, points, settings.scanner.z, wedge_count)
  body = hull else return Sweep { own: [], others: points, spots }

  // The others close up in place, which saves a second copy of the sweep.
  var own = List<Point>(), kept: Size = 0
  for at, measured in raw {
    invariant kept + own.size == at and points.size == raw.size
    invariant identical(own, correct_all(own_among(raw[..at], settings), settings, motion))
    invariant identical(
      points[..kept],
      correct_all(others_among(raw[..at], settings), settings, motion),
    )
    invariant every later in at..raw.size { identical(points[later], moved[later]) }
    invariant are_located(points, spots, settings, wedge_count)

    if body.holds(measured, settings.scanner) {
      own.push(points[at])
    } else {
      points[kept] = points[at]
      spots[kept] = spots[at]
      kept += 1
    }
  }

  points.truncate(kept)
  spots.truncate(kept)
  Sweep { own, others: points, spots }
}

fn lay_out_all(paths: [Path]) -> List<Route> fails Problem {
  claim succeeds == every path in paths { lay_out(path) is not none }
  claim if succeeds {
    result.size == paths.size
      and every index, laid in result { lay_out(paths[index]) == some(laid) }
  }

  var routes = List<Route>()
  for index, path in paths { routes.push(lay_out(path) else fail :bad_path(index)) }
  routes
}

fn locate_all(
  raw: [Point],
  corrected: [Point],
  scanner_height: F64,
  wedge_count: Size,
) -> List<Spot> fails Problem {
  require raw.size == corrected.size, wedge_count > 0
  claim if succeeds {
    result.size == corrected.size and every index, spot in result {
      locate(corrected[index], scanner_height, wedge_count) == some(spot)
    }
  }

  claim if succeeds {
    every point in raw { not point.is_placeholder() and -1.0 <= point.time <= 1.0 }
  }

  claim if succeeds {
    every point in corrected { is_within(1e6 + 0.001, point, scanner_height) }
  }

  claim if fails {
    any index, point in corrected {
      raw[index].is_placeholder()
        or not raw[index].is_timely()
        or not is_within(1e6, point, scanner_height)
    }
  }

  var spots = List<Spot>()
  spots.reserve(corrected.size)
  for index, point in corrected {
    if raw[index].is_placeholder() or not raw[index].is_timely() { fail :bad_point(index) }
    spots.push(locate(point, scanner_height, wedge_count) else fail :bad_point(index))
  }

  spots
}

fn report_all(clearances: [Clearance], edit directions: [Direction]) {
  require clearances.size == directions.size

  for wedge, measured in clearances { directions[wedge] = report(measured) }
}

fn report(measured: Clearance) -> Direction {
  claim shows(result, measured)
  claim if measured.obstacle is some(range) and (measured.ground_end else 0) <= range {
    result.obstacle_distance is some(distance) and result.clear_distance <= distance
  }

  Direction {
    verdict: measured.verdict(),
    clear_distance: measured.ground_end.map(to_meters) else 0.0,
    obstacle_distance: measured.obstacle.map(to_meters),
  }
}

// What `split` leaves and returns, for a claim to compare with.
fn split_copy(
  settings: Settings,
  motion: Motion,
  sweep: [Point],
  before: [Direction],
) -> (List<Point>, List<Direction>, Counts) fails Problem {
  var points = copy sweep, directions = copy before
  counts = split(settings, motion, edit points, edit directions)
  (points, directions, counts)
}

// All that `split_with_paths` leaves and returns.
data Outcome {
  counts: Counts,
  points: List<Point>,
  directions: List<Direction>,
  answers: List<PathAnswer>,
}

fn outcome_of(
  settings: Settings,
  motion: Motion,
  sweep: [Point],
  wedge_count: Size,
  paths: [Path],
) -> Outcome fails Problem {
  var points = copy sweep, directions = List.filled(wedge_count, Direction {})
  var answers = List.filled(paths.size, PathAnswer {})
  counts = split_with_paths(settings, motion, edit points, edit directions, paths, edit answers)
  Outcome { counts, points, directions, answers }
}

// **The car's own returns change no other point, and no direction or path.**
pub proof fn own_returns_change_nothing(
  settings: Settings,
  motion: Motion,
  sweep: [Point],
  others: [Point],
  wedge_count: Size,
  paths: [Path],
) {
  require identical(others, others_among(sweep, settings))

  spec bodiless = Settings { ..settings, body: none }

  claim if outcome_of(settings, motion, sweep, wedge_count, paths) returns seen
      and outcome_of(bodiless, motion, others, wedge_count, paths) returns without {
    seen.counts == Counts { ..without.counts, own: seen.counts.own }
      and identical(seen.points.first_items(others.size), without.points)
      and identical(seen.directions, without.directions)
      and identical(seen.answers, without.answers)
  }

  prove identical(others_among(others, bodiless), others)
  prove if examine(settings, motion, sweep, wedge_count) returns divided
      and examine(bodiless, motion, others, wedge_count) returns alone {
    identical(divided.sweep.others, alone.sweep.others)
      and divided.sweep.spots == alone.sweep.spots
      and identical(divided.found, alone.found)
  }
}

spec fn correct_all(points: [Point], settings: Settings, motion: Motion) -> [Point] {
  points.map(point => motion.at(settings.scanner).correct(point))
}

spec fn own_among(raw: [Point], settings: Settings) -> [Point] {
  raw.filter(point => is_own(point, settings))
}

spec fn others_among(raw: [Point], settings: Settings) -> [Point] {
  raw.filter(point => not is_own(point, settings))
}

spec fn is_own(measured: Point, settings: Settings) -> Bool {
  hull_of(settings) is some(hull) and hull.holds(measured, settings.scanner)
}

spec fn are_located(points: [Point], spots: [Spot], settings: Settings, wedge_count: Size) -> Bool {
  wedge_count > 0 and spots.size == points.size and every index, spot in spots {
    locate(points[index], settings.scanner.z, wedge_count) == some(spot)
  }
}

// No point is at (0, 0, 0) or more than a second from time 0, and once they're corrected all are
// finite and within `meters`.
spec fn are_measurements(raw: [Point], moved: [Point], settings: Settings, meters: F64) -> Bool {
  every point in raw { point.x != 0.0 or point.y != 0.0 or point.z != 0.0 }
    and every point in raw { -1.0 <= point.time <= 1.0 }
    and every point in moved { is_within(meters, point, settings.scanner.z) }
}

// A direction has a clearance's verdict and distances.
spec fn shows(direction: Direction, measured: Clearance) -> Bool {
  is_in_meters(direction.clear_distance, measured.ground_end else 0)
    and if measured.obstacle is some(range) {
      direction.verdict is :blocked
        and direction.obstacle_distance is some(distance)
        and is_in_meters(distance, range)
    } else {
      direction.obstacle_distance is none
        and direction.verdict == if measured.ground_end is none { :unknown } else { :clear }
    }
}
