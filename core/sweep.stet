// Corrects a sweep's points, finds where each one is, and sets the car's own aside.

import ./body { Hull }
import ./motion { Motion }
import ./point { Point }
import ./problem { Problem }
import ./settings as car { Settings, hull_of }
import ./wedges { Spot, is_no_farther_than, locate }

// A sweep's corrected points, with the car's own set aside, and a spot for each of the others.
pub data Sweep { own: List<Point>, others: List<Point>, spots: List<Spot> }

pub fn correct_and_divide(
  raw: [Point],
  settings: Settings,
  hull: Hull?,
  motion: Motion,
  wedge_count: Size,
) -> Sweep fails Problem {
  require wedge_count > 0
  proved require hull == hull_of(settings)
  spec moved = correct_all(raw, settings, motion)

  claim if are_measurements(raw, moved, settings, 1e6) { succeeds }
  claim if succeeds { are_measurements(raw, moved, settings, 1e6 + 0.001) }
  claim if succeeds {
    identical(result.own, correct_all(own_among(raw, settings), settings, motion))
      and identical(result.others, correct_all(others_among(raw, settings), settings, motion))
      and result.own.size + result.others.size == raw.size
      and are_located(result.others, result.spots, settings, wedge_count)
  }

  // Every point is located, so that a bad one is refused even if it's inside the body.
  scanner_motion = motion.at(settings.scanner)
  var points = raw.map(point => scanner_motion.correct(point))
  var spots = locate_all(raw, points, settings.scanner.z, wedge_count)
  body = hull else return Sweep { own: [], others: points, spots }

  // The others close up in place, which saves a second copy of the sweep.
  var own = List<Point>(), kept: Size = 0
  for at, measured in raw {
    invariant kept + own.size == at and points.size == raw.size
    invariant identical(own, correct_all(own_among(raw[..at], settings), settings, motion))
    invariant identical(
      points[..kept],
      correct_all(others_among(raw[..at], settings), settings, motion),
    )
    invariant every later in at..raw.size { identical(points[later], moved[later]) }
    invariant are_located(points, spots, settings, wedge_count)

    if body.holds(measured, settings.scanner) {
      own.push(points[at])
    } else {
      points[kept] = points[at]
      spots[kept] = spots[at]
      kept += 1
    }
  }

  points.truncate(kept)
  spots.truncate(kept)
  Sweep { own, others: points, spots }
}

fn locate_all(
  raw: [Point],
  corrected: [Point],
  scanner_height: F64,
  wedge_count: Size,
) -> List<Spot> fails Problem {
  require raw.size == corrected.size, wedge_count > 0
  claim if succeeds {
    result.size == corrected.size and every index, spot in result {
      locate(corrected[index], scanner_height, wedge_count) == some(spot)
    }
  }

  claim if succeeds {
    every point in raw { not point.is_placeholder() and -1.0 <= point.time <= 1.0 }
  }

  claim if succeeds {
    every point in corrected { is_no_farther_than(1e6 + 0.001, point, scanner_height) }
  }

  claim if fails {
    any index, point in corrected {
      raw[index].is_placeholder()
        or not raw[index].is_timely()
        or not is_no_farther_than(1e6, point, scanner_height)
    }
  }

  var spots = List<Spot>()
  spots.reserve(corrected.size)
  for index, point in corrected {
    if raw[index].is_placeholder() or not raw[index].is_timely() { fail :bad_point(index) }
    spots.push(locate(point, scanner_height, wedge_count) else fail :bad_point(index))
  }

  spots
}

pub spec fn correct_all(points: [Point], settings: Settings, motion: Motion) -> [Point] {
  points.map(point => motion.at(settings.scanner).correct(point))
}

pub spec fn own_among(raw: [Point], settings: Settings) -> [Point] {
  raw.filter(point => is_own(point, settings))
}

pub spec fn others_among(raw: [Point], settings: Settings) -> [Point] {
  raw.filter(point => not is_own(point, settings))
}

spec fn is_own(measured: Point, settings: Settings) -> Bool {
  hull_of(settings) is some(hull) and hull.holds(measured, settings.scanner)
}

spec fn are_located(points: [Point], spots: [Spot], settings: Settings, wedge_count: Size) -> Bool {
  wedge_count > 0 and spots.size == points.size and every index, spot in spots {
    locate(points[index], settings.scanner.z, wedge_count) == some(spot)
  }
}

// No point is at (0, 0, 0) or more than a second from time 0, and once they're corrected all are
// finite and within `meters`.
pub spec fn are_measurements(
  raw: [Point],
  moved: [Point],
  settings: Settings,
  meters: F64,
) -> Bool {
  every point in raw { point.x != 0.0 or point.y != 0.0 or point.z != 0.0 }
    and every point in raw { -1.0 <= point.time <= 1.0 }
    and every point in moved { is_no_farther_than(meters, point, settings.scanner.z) }
}
