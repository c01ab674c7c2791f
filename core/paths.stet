// Says how far each of the car's paths is clear.

import ./banks { first_steep_ground }
import ./clearance { Verdict }
import ./cloud { Cloud, marks_of }
import ./pieces { covers, earlier, is_no_later, is_past, least_along, nothing_earlier_is_past }
import ./plane { Along, Bounds, Distance, nowhere, place_of, ticks_to_meters }
import ./point { Point }
import ./profile { Limits, is_outward }
import ./route { Route }
import ./sight { Sight }
import ./steepness { Footing, Tolerance }
import ./units { to_millimeters }
import ./view { View }
import ./wedges { Survey }

// What was seen on one path. Distances are in meters along it, from its first waypoint.
//
// Two ground returns that it covers are too steep if their heights differ by more than the step
// allowance, and by more than the slope limit times their run. That's the difference between their
// distances, plus the path's width. The farther one then counts as an obstacle, for this path
// alone.
pub data PathAnswer {
  // It's blocked if it covers an obstacle, or else clear if all that it covers is seen, or else
  // unknown.
  verdict: Verdict = :unknown,
  // How far its whole width is seen and has no obstacle. An unknown path has this too.
  clear_distance: F32 = 0.0,
  // The distance to the first obstacle that it covers, seen or not, if it's blocked.
  obstacle_distance: F32? = none,
}

// A sweep's corrected ground and obstacles, and what they're judged by.
pub data Scene {
  ground: [Point],
  obstacles: [Point],
  // This is in meters and isn't rounded, unlike the one in `limits`, which is only for beams. A
  // return's height is rounded once, after this is added, so that it's the same as in its wedge.
  scanner_height_in_meters: F64,
  limits: Limits,
}

// `found` is the survey of the whole sweep.
pub fn answer_all(routes: [Route], scene: Scene, found: Survey, edit answers: [PathAnswer]) {
  require answers.size == routes.size
  require found.wedges.size > 0, found.wedges.size == found.clearances.size
  proved require every members in found.wedges {
    every member in members { member.index < found.classes.size }
      and is_outward(members.map(member => member.sample))
  }

  claim every at, answer in answers { stops_at_obstacles(answer, routes[at], scene.obstacles) }
  claim every at, answer in answers { stops_at_steep_ground(answer, routes[at], scene) }

  if routes.is_empty() { return }
  area = area_of(routes)
  obstacle_marks = marks_of(scene.obstacles, scene.scanner_height_in_meters, area)
  ground_marks = marks_of(scene.ground, scene.scanner_height_in_meters, area)
  (standing, ground) = (Cloud.new(obstacle_marks), Cloud.new(ground_marks))
  seen = View.new(List.filled_by(found.wedges.size, wedge => {
    Sight.new(found.wedges[wedge], found.classes, found.clearances[wedge].ground_end else 0)
  }))

  for at, each in routes {
    steep = first_steep_ground(ground, each, scene.limits)
    obstacle = earlier(standing.first_on(each.pieces), steep)
    answer = judge(each.length, obstacle, seen.first_unseen(each))
    prove every piece in each.pieces {
      every mark in standing.marks {
        if covers(piece, mark.place) {
          obstacle is some(distance) and not is_past(distance, piece, mark.place)
        }
      }
    } by {
      nothing_earlier_is_past(obstacle, piece, mark.place)
    }

    prove is_before_all(obstacle, each, scene.obstacles)
    prove is_before_steep_ground(obstacle, each, scene)
    answers[at] = answer
  }
}

fn area_of(routes: [Route]) -> Bounds {
  claim every each in routes { each.fits_in(result) }

  var area = nowhere
  for each in routes { area = area.join(each.bounds()) }
  area
}

// If the route covers any of the points, it's blocked, and neither distance is past any of those.
pub spec fn stops_at_obstacles(answer: PathAnswer, laid: Route, points: [Point]) -> Bool {
  any obstacle: Along? {
    shows_obstacle(answer, obstacle) and is_before_all(obstacle, laid, points)
  }
}

spec fn is_before_all(obstacle: Along?, laid: Route, points: [Point]) -> Bool {
  every piece in laid.pieces {
    every point in points {
      if place_of(point) is some(place) and covers(piece, place) {
        obstacle is some(distance) and not is_past(distance, piece, place)
      }
    }
  }
}

// If the route covers two ground returns that are too steep, it's blocked, and neither distance is
// past the farther.
pub spec fn stops_at_steep_ground(answer: PathAnswer, laid: Route, scene: Scene) -> Bool {
  any obstacle: Along? {
    shows_obstacle(answer, obstacle) and is_before_steep_ground(obstacle, laid, scene)
  }
}

spec fn is_before_steep_ground(obstacle: Along?, laid: Route, scene: Scene) -> Bool {
  tolerance = Tolerance { limits: scene.limits, width: laid.width }
  every near: Footing, far: Footing {
    if is_ground_on(laid, near, scene)
        and is_ground_on(laid, far, scene)
        and near.along <= far.along
        and tolerance.is_too_steep(near, far) {
      is_no_later(obstacle, far.along)
    }
  }
}

spec fn is_ground_on(laid: Route, footing: Footing, scene: Scene) -> Bool {
  any point in scene.ground {
    place_of(point) is some(place)
      and least_along(laid.pieces, place) == some(footing.along)
      and to_millimeters(F64(point.z) + scene.scanner_height_in_meters) == some(footing.height)
  }
}

spec fn shows_obstacle(answer: PathAnswer, obstacle: Along?) -> Bool {
  ticks = obstacle else return answer.verdict is not :blocked and answer.obstacle_distance is none
  answer.verdict is :blocked
    and answer.obstacle_distance is some(meters)
    and (F64(meters) * 1e4 - F64(ticks)).abs() <= F64(ticks) * 1e-7
    and answer.clear_distance <= meters
}

fn judge(length: Distance, obstacle: Along?, unseen: Along?) -> PathAnswer {
  claim shows_obstacle(result, obstacle)

  PathAnswer {
    verdict: if obstacle is not none {
      :blocked
    } else if unseen is none {
      :clear
    } else {
      :unknown
    },
    clear_distance: ticks_to_meters(min(length, min(obstacle else length, unseen else length))),
    obstacle_distance: obstacle.map(ticks_to_meters),
  }
}
