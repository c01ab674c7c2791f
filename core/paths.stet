// Says how far each of the car's paths is clear.

import ./clearance { Verdict }
import ./obstacles { Obstacles }
import ./plane { ticks_per_meter }
import ./point { Point }
import ./route { Route }
import ./sight { Sight }
import ./view { View }
import ./wedges { Survey }

// What was seen on one path. Distances are in meters along it, from its first waypoint.
pub data PathAnswer {
  // It's blocked if it covers an obstacle, or else clear if all that it covers is seen, or else
  // unknown.
  verdict: Verdict = :unknown,
  // How far its whole width is seen and has no obstacle. An unknown path has this too.
  clear_distance: F32 = 0.0,
  // The distance to the first obstacle that it covers, seen or not, if it's blocked.
  obstacle_distance: F32? = none,
}

// `points` are a sweep's corrected obstacles, and `found` is the survey of the whole sweep.
pub fn answer_all(routes: [Route], points: [Point], found: Survey, edit answers: [PathAnswer]) {
  require answers.size == routes.size
  require found.wedges.size > 0, found.wedges.size == found.clearances.size
  proved require every members in found.wedges {
    every member in members { member.index < found.classes.size }
  }

  if routes.is_empty() { return }
  standing = Obstacles.new(points)
  seen = View.new(List.filled_by(found.wedges.size, wedge => {
    Sight.new(found.wedges[wedge], found.classes, found.clearances[wedge].ground_end else 0)
  }))

  for at, each in routes {
    answers[at] = judge(each.length, standing.first_on(each.pieces), seen.first_unseen(each))
  }
}

fn judge(length: Size, obstacle: Size?, unseen: Size?) -> PathAnswer {
  PathAnswer {
    verdict: if obstacle is not none {
      :blocked
    } else if unseen is none {
      :clear
    } else {
      :unknown
    },
    clear_distance: to_meters(min(length, min(obstacle else length, unseen else length))),
    obstacle_distance: obstacle.map(to_meters),
  }
}

fn to_meters(ticks: Size) -> F32 { F32(F64(ticks) / F64(ticks_per_meter)) }
