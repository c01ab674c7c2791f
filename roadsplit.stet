// Splits one sweep of a spinning laser scanner into ground, obstacles and overhead structures.

pub module

// A panic would abort the C++ program, so each index and sum has to be proved.
must only panic explicitly

import ./core/clearance { Clearance }
import ./core/grouping { is_regrouping, regroup }
import ./core/motion as motions
import ./core/point as laser
import ./core/profile { Class, Length, Limits, max_length, max_slope, slope_scale }
import ./core/wedges { Spot, Survey, keeps_rules, locate, survey, to_millimeters }

pub type Point = laser.Point
pub type Vector = motions.Vector
pub type Motion = motions.Motion
pub type Verdict = clearance.Verdict
pub type Counts = grouping.Counts

// What the car is like. Lengths are in meters.
pub data Settings {
  // Where the scanner is, from the car's origin. That's on the road, so z is the scanner's height.
  scanner: Vector,
  // The steepest ground, as rise over run: 0.15 is 15%.
  slope_limit: F64,
  // The tallest sudden rise that's still ground. It has to cover the scanner's noise too.
  step_allowance: F64,
  // The room that the car needs above the ground. Only what's higher can be overhead.
  headroom: F64,
}

// What was seen in one wedge. Distances are horizontal, in meters from the scanner.
pub data Direction {
  verdict: Verdict = :unknown,
  // How far ground was seen before any obstacle. It's 0 if none was.
  clear_distance: F32 = 0.0,
  // The distance to the nearest obstacle, if the direction is blocked.
  obstacle_distance: F32? = none,
}

pub type Problem =
  // There has to be at least one direction.
  | no_directions
  // The scanner's position has to be finite, and above the road.
  | bad_scanner
  // The slope limit has to be from 0 to 1,000.
  | bad_slope_limit
  // The step allowance has to be from 0 to 1,000 km.
  | bad_step_allowance
  // The headroom has to be more than the step allowance, and at most 1,000 km.
  | bad_headroom
  // The motion has to be finite.
  | bad_motion
  // The index of the first point that isn't finite, is at (0, 0, 0), or is over 1,000 km away once
  // it's corrected.
  | bad_point(Size)

// Corrects `points` to time 0, and regroups them in place: ground, then obstacles, then overhead,
// each in its original order. Returns the size of each group.
//
// There's one wedge for each item of `directions`, which is filled in. Direction i is centered
// i / size of a turn to the left of straight ahead. Pass it zeroed, or as an earlier call left it.
//
// After a failure the points are untouched, and every direction is unknown.
export fn split(
  settings: Settings,
  motion: Motion,
  edit points: [Point],
  edit directions: [Direction],
) -> Counts fails Problem {
  spec moved = (old points).map(point => motion.at(settings.scanner).correct(point))

  // **Each point once, in order.**
  claim if succeeds {
    any classes: List<Class> { is_regrouping(points, result, moved, classes) }
  }

  // **The groups and the distances keep every wedge's rules,** on steep ground, clear stretches,
  // headroom, bridges and open road.
  claim if succeeds {
    any spots: List<Spot>, found: Survey {
      spots.size == moved.size
        and every index, spot in spots {
          locate(moved[index], settings.scanner.z, directions.size) == some(spot)
        }
        and keeps_rules(found, spots, settings.limits())
        and is_regrouping(points, result, moved, found.classes)
        and found.clearances.size == directions.size
        and every wedge, direction in directions { shows(direction, found.clearances[wedge]) }
    }
  }

  // **No returns means unknown.**
  claim every wedge, direction in directions {
    identical(direction, Direction {}) or any point in moved {
      locate(point, settings.scanner.z, directions.size)?.wedge == some(wedge)
    }
  }

  // **A refusal is safe.**
  claim if fails { identical(points, old points) }
  claim if fails {
    every direction in directions { identical(direction, Direction {}) }
  }

  // This comes first, so that a caller who misses a failure can't read the last sweep's distances.
  directions.fill(Direction {})

  if directions.is_empty() { fail :no_directions }
  if not settings.scanner.is_finite() or settings.scanner.z <= 0.0 { fail :bad_scanner }
  limits = settings.limits()
  if not motion.is_finite() { fail :bad_motion }

  scanner_motion = motion.at(settings.scanner)
  corrected = points.map(point => scanner_motion.correct(point))
  spots = locate_all(points, corrected, settings.scanner.z, directions.size)
  found = survey(spots, directions.size, limits)
  for wedge, measured in found.clearances { directions[wedge] = report(measured) }

  regroup(corrected, found.classes, edit points)
}

fn locate_all(
  raw: [Point],
  corrected: [Point],
  scanner_height: F64,
  wedge_count: Size,
) -> List<Spot> fails Problem {
  require raw.size == corrected.size, wedge_count > 0
  claim if succeeds {
    result.size == corrected.size and every index, spot in result {
      locate(corrected[index], scanner_height, wedge_count) == some(spot)
    }
  }

  var spots = List<Spot>()
  spots.reserve(corrected.size)
  for index, point in corrected {
    if raw[index].is_placeholder() { fail :bad_point(index) }
    spots.push(locate(point, scanner_height, wedge_count) else fail :bad_point(index))
  }

  spots
}

fn Settings.limits(self) -> Limits fails Problem {
  slope = (@slope_limit * F64(slope_scale)).round().to_int(0, max_slope) else fail :bad_slope_limit
  step = to_millimeters(@step_allowance).to_int(0, max_length) else fail :bad_step_allowance
  headroom = to_millimeters(@headroom).to_int(0, max_length) else fail :bad_headroom
  if headroom <= step { fail :bad_headroom }
  Limits { slope, step, headroom }
}

fn report(measured: Clearance) -> Direction {
  claim shows(result, measured)

  Direction {
    verdict: measured.verdict(),
    clear_distance: measured.ground_end.map(to_meters) else 0.0,
    obstacle_distance: measured.obstacle.map(to_meters),
  }
}

fn to_meters(millimeters: Length) -> F32 {
  claim is_in_meters(result, millimeters) by { cases millimeters == 0 }

  F32(F64(millimeters) / 1000.0)
}

// A direction has a clearance's verdict and distances.
spec fn shows(direction: Direction, measured: Clearance) -> Bool {
  is_in_meters(direction.clear_distance, measured.ground_end else 0)
    and if measured.obstacle is some(range) {
      direction.verdict is :blocked
        and direction.obstacle_distance is some(distance)
        and is_in_meters(distance, range)
    } else {
      direction.obstacle_distance is none
        and direction.verdict == if measured.ground_end is none { :unknown } else { :clear }
    }
}

// The two lengths agree to the seven digits that an F32 has.
spec fn is_in_meters(meters: F32, millimeters: Length) -> Bool {
  (F64(meters) * 1000.0 - F64(millimeters)).abs() <= F64(millimeters) * 1e-7
}
