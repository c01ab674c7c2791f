// Gives each wedge's clearance to the caller, in meters.

import ./clearance { Clearance, Verdict }
import ./units { is_in_meters, millimeters_to_meters }

// What was seen in one wedge. Distances are horizontal, in meters from the scanner.
pub data Direction {
  verdict: Verdict = :unknown,
  // How far ground was seen before any obstacle. It's 0 if none was.
  clear_distance: F32 = 0.0,
  // The distance to the nearest obstacle, if the direction is blocked.
  obstacle_distance: F32? = none,
}

pub fn report_all(clearances: [Clearance], edit directions: [Direction]) {
  require clearances.size == directions.size

  for wedge, measured in clearances { directions[wedge] = report(measured) }
}

fn report(measured: Clearance) -> Direction {
  claim shows(result, measured)
  claim if measured.obstacle is some(range) and (measured.ground_end else 0) <= range {
    result.obstacle_distance is some(distance) and result.clear_distance <= distance
  }

  Direction {
    verdict: measured.verdict(),
    clear_distance: measured.ground_end.map(millimeters_to_meters) else 0.0,
    obstacle_distance: measured.obstacle.map(millimeters_to_meters),
  }
}

// A direction has a clearance's verdict and distances.
pub spec fn shows(direction: Direction, measured: Clearance) -> Bool {
  is_in_meters(direction.clear_distance, measured.ground_end else 0)
    and if measured.obstacle is some(range) {
      direction.verdict is :blocked
        and direction.obstacle_distance is some(distance)
        and is_in_meters(distance, range)
    } else {
      direction.obstacle_distance is none
        and direction.verdict == if measured.ground_end is none { :unknown } else { :clear }
    }
}
