// Splits one sweep of a spinning laser scanner into ground, obstacles, overhead structures and the
// car's own body.
//
// The work is done in core/. settings.stet checks the settings, and sweep.stet corrects the points.
// wedges.stet classes each wedge's points with ground.stet, and measures it with clearance.stet.
// Then directions.stet and grouping.stet fill in the caller's arrays. route.stet lays out each
// path, and paths.stet answers it.

pub module

part comparisons

// A panic would abort the C++ program, so each index and sum has to be proved.
must only panic explicitly

import ./core/body as bodies
import ./core/clearance
import ./core/directions as reporting { report_all, shows }
import ./core/grouping { is_regrouping, regroup }
import ./core/motion as motions
import ./core/paths as answering { Scene, answer_all, stops_at_obstacles, stops_at_steep_ground }
import ./core/point as laser
import ./core/problem as problems
import ./core/profile { Limits }
import ./core/route { lay_out, lay_out_all }
import ./core/settings as car { are_valid, are_valid_once_rounded, check_body, to_limits }
import ./core/sweep as sweeps {
  Sweep, are_measurements, correct_all, correct_and_divide, others_among, own_among,
}
import ./core/wedges { Spot, Survey, keeps_rules, locate, survey }

pub type Settings = car.Settings
pub type Problem = problems.Problem
pub type Point = laser.Point
pub type Vector = motions.Vector
pub type Motion = motions.Motion
pub type Body = bodies.Body
pub type Verdict = clearance.Verdict
pub type Direction = reporting.Direction
pub type Counts = grouping.Counts
pub type Waypoint = route.Waypoint
pub type Path = route.Path
pub type PathAnswer = answering.PathAnswer

// Corrects `points` to time 0, and regroups them in place: ground, obstacles, overhead and then the
// car's own, each in its original order. Returns the size of each group. Time 0 has to be within
// 1 s of every point's time.
//
// It takes points as they were measured, and would correct an earlier call's a second time. To ask
// again, pass a copy of the raw sweep, or pass the corrected points without the car's own, with no
// motion and no body.
//
// There's one wedge for each item of `directions`, which is filled in. Direction i is centered
// i / size of a turn to the left of straight ahead. Pass it zeroed, or as an earlier call left it.
//
// After a failure the points are untouched, and every direction is unknown.
export fn split(
  settings: Settings,
  motion: Motion,
  edit points: [Point],
  edit directions: [Direction],
) -> Counts fails Problem {
  spec moved = correct_all(old points, settings, motion)
  spec own = correct_all(own_among(old points, settings), settings, motion)
  spec others = correct_all(others_among(old points, settings), settings, motion)

  // **Each point comes back once, in order, and the groups and the distances keep every wedge's
  // rules,** on steep ground, clear stretches, what a beam passes under, headroom, bridges and open
  // road.
  claim if succeeds {
    any spots: List<Spot>, found: Survey {
      spots.size == others.size
        and every index, spot in spots {
          locate(others[index], settings.scanner.z, directions.size) == some(spot)
        }
        and keeps_rules(found, spots, to_limits(settings))
        and is_regrouping(points, result, others, found.classes, own)
        and found.clearances.size == directions.size
        and every wedge, direction in directions { shows(direction, found.clearances[wedge]) }
    }
  }

  // **Never clear past the obstacle,** even once both distances are rounded.
  claim every direction in directions {
    if direction.obstacle_distance is some(distance) { direction.clear_distance <= distance }
  }

  // **No returns means unknown.**
  claim every wedge, direction in directions {
    identical(direction, Direction {}) or any point in others {
      locate(point, settings.scanner.z, directions.size)?.wedge == some(wedge)
    }
  }

  // **A refusal is safe.**
  claim if fails { identical(points, old points) }
  claim if fails {
    every direction in directions { identical(direction, Direction {}) }
  }

  // **A valid sweep is accepted,** and a point that isn't a measurement never is.
  claim if are_valid(settings, motion)
      and directions.size > 0
      and are_measurements(old points, moved, settings, 1e6) {
    succeeds
  }

  claim if succeeds { are_measurements(old points, moved, settings, 1e6 + 0.001) }

  // **Bad settings and bad motion are refused.**
  claim if succeeds {
    directions.size > 0 and are_valid_once_rounded(settings, motion)
  }

  claim if succeeds { to_limits(settings).step < to_limits(settings).headroom }

  // **It never hangs.**
  claim terminates

  // This comes first, so that a caller who misses a failure can't read the last sweep's distances.
  directions.fill(Direction {})

  Findings { sweep, found, .. } = examine(settings, motion, points, directions.size)
  report_all(found.clearances, edit directions)
  regroup(sweep.others, found.classes, sweep.own, edit points)
}

// Does all that `split` does, and also says how far each path is clear, in the item of `answers`
// that has its index. Pass those zeroed, or as an earlier call left them.
//
// It too takes points as they were measured, so don't pass it the array that a call has corrected
// with the same motion. Pass a copy of the raw sweep, or pass the corrected points without the
// car's own, with no motion and no body.
//
// After a failure every path is unknown too, and clear for 0.
export fn split_with_paths(
  settings: Settings,
  motion: Motion,
  edit points: [Point],
  edit directions: [Direction],
  paths: [Path],
  edit answers: [PathAnswer],
) -> Counts fails Problem {
  // **Paths change no point, count or direction.** So all that's claimed of `split` holds here.
  claim if succeeds {
    identical(
      split_copy(settings, motion, old points, old directions),
      (points, directions, result),
    )
  }

  // **A path is never clear past an obstacle,** anywhere across its width.
  claim if succeeds {
    obstacles = points[result.ground..result.ground + result.obstacle]
    every at, answer in answers {
      lay_out(paths[at]) is some(laid) and stops_at_obstacles(answer, laid, obstacles)
    }
  }

  // **Nor past the farther of two ground returns that are too steep.**
  claim if succeeds {
    split_up = Scene {
      ground: points[..result.ground],
      obstacles: points[result.ground..result.ground + result.obstacle],
      scanner_height_in_meters: settings.scanner.z,
      limits: to_limits(settings),
    }

    every at, answer in answers {
      lay_out(paths[at]) is some(laid) and stops_at_steep_ground(answer, laid, split_up)
    }
  }

  // **It's refused only if `split` would be, or for its paths.**
  claim succeeds
    == (split_copy(settings, motion, old points, old directions) succeeds
      and answers.size == paths.size
      and every path in paths { lay_out(path) is not none })

  // **A refusal is safe.**
  claim if fails {
    identical(points, old points)
      and every direction in directions { identical(direction, Direction {}) }
      and every answer in answers { identical(answer, PathAnswer {}) }
  }

  // **It never hangs.**
  claim terminates

  directions.fill(Direction {})
  answers.fill(PathAnswer {})

  Findings { sweep, found, limits } = examine(settings, motion, points, directions.size)
  if answers.size != paths.size { fail :wrong_answer_count }
  routes = lay_out_all(paths)

  report_all(found.clearances, edit directions)
  counts = regroup(sweep.others, found.classes, sweep.own, edit points)
  scene = Scene {
    ground: points[..counts.ground],
    obstacles: points[counts.ground..counts.ground + counts.obstacle],
    scanner_height_in_meters: settings.scanner.z,
    limits,
  }

  answer_all(routes, scene, found, edit answers)
  counts
}

// A sweep, the survey of its points that aren't the car's own, and the limits that it went by.
data Findings { sweep: Sweep, found: Survey, limits: Limits }

// Checks and corrects a sweep, and surveys the points that aren't the car's own. Callers can see
// the order of the checks, since a refusal names the first problem.
fn examine(settings: Settings, motion: Motion, points: [Point], wedge_count: Size) -> Findings
    fails Problem {
  if wedge_count == 0 { fail :no_directions }
  limits = to_limits(settings)
  if not motion.is_finite() { fail :bad_motion }
  hull = check_body(settings)

  sweep = correct_and_divide(points, settings, hull, motion, wedge_count)
  found = survey(sweep.spots, wedge_count, limits)
  Findings { sweep, found, limits }
}
