// Asks about paths over ground that's too steep, though no wedge shows it.

import math { tau }
import random
import roadsplit { Counts, Direction, Motion, Point, Settings, Vector, split }
import ./calls { answer_for, ask }
import ./fixtures { above_road, ahead, at, bend, car, driving_at, path, post, road, through }

const turn = through([(3.0, 0.0), (45.0, 0.0), (45.0, 20.0)])

fn grid(height_at: fn(F64, F64) -> F64) -> List<Point> {
  road().map(point => above_road(point.x, point.y, height_at(point.x, point.y)))
}

fn bank(grade: F64) -> List<Point> { grid((_, y) => grade * max(y - 2.0, 0.0)) }

test "a path up or down a steep bank is blocked, and one beside it isn't" {
  expect ask(bank(each(0.3, -0.3)), [path(turn), path(ahead)]).described()
    == ["blocked 46.70, obstacle 46.70", "clear 40.00"]
}

test "much of that bank is still ground" {
  expect ask(bank(0.3)).counts == Counts { ground: 13_753, obstacle: 3749, overhead: 3018 }
}

test "a path up a gentle bank is clear" {
  expect answer_for(bank(0.14), path(turn)) == "clear 62.00"
}

test "a post before the bank comes first" {
  expect answer_for(bank(0.3) + post(30.5, 0.0), path(turn)) == "blocked 27.00, obstacle 27.50"
}

test "a path is blocked by ground that leans too far sideways" {
  expect answer_for(grid((_, y) => 0.3 * y), path(ahead)) == "blocked 0.88, obstacle 0.88"
  expect answer_for(grid((_, y) => 0.14 * y), path(ahead)) == "clear 40.00"
}

test "two returns that aren't seen are too steep if both are covered, and over the slope limit" {
  (y, height, expected) = each(
    (-0.5, 0.61, "blocked 0.00, obstacle 19.00"),
    (-0.5, 0.59, "unknown 0.00"),
    (-1.1, 0.61, "unknown 0.00"),
  )

  sweep = [above_road(20.0, 0.5, 0.0), above_road(22.0, y, each(height, -height))]
  expect ask(sweep).counts.ground == 2
  expect answer_for(sweep, path(ahead)) == expected
}

test "two returns that are abreast also have to differ by more than a step" {
  (height, expected) = each((0.151, "blocked 0.00, obstacle 17.00"), (0.15, "unknown 0.00"))
  y = each(0.2, -0.2)
  sweep = [above_road(20.0, y, 0.0), above_road(20.0, -y, height)]
  expect ask(sweep).counts.ground == 2
  expect answer_for(sweep, path(ahead, 0.5)) == expected
}

test "two returns are compared once they're corrected" {
  (time, expected) = each((F32(-0.05), "blocked 0.00, obstacle 19.00"), (F32(-0.1), "unknown 0.00"))
  sweep = [above_road(21.0, 0.5, 0.0, time), above_road(23.0, -0.5, 0.61, -0.05)]
  seen = ask(sweep, [path(ahead)], motion: driving_at(20.0))
  expect seen.counts.ground == 2 and seen.described() == [expected]
}

test "each path compares two returns by its own width, and in its own order" {
  sweep = [above_road(20.0, 0.5, 0.0), above_road(22.0, -0.5, 0.61)]
  back = ahead.reversed()
  seen = ask(sweep, [path(ahead), path(ahead, 2.2), path(back)])
  expect seen.counts.ground == 2
  expect seen.described()
    == ["blocked 0.00, obstacle 19.00", "unknown 0.00", "blocked 0.00, obstacle 23.00"]
}

test "two returns in the outside of a bend are abreast" {
  (height, expected) = each((0.31, "blocked 0.00, obstacle 17.00"), (0.29, "unknown 0.00"))
  seen = ask([above_road(20.5, -0.2, 0.0), above_road(20.2, -0.7, height)], [path(bend)])
  expect seen.counts.ground == 2 and seen.described() == [expected]
}

// These round to 0 and 151 mm. With the scanner's height rounded first, the second would be 150.
test "a return's height is rounded once, after the scanner's is added" {
  settings = Settings { ..car, scanner: Vector { z: 1.8004 } }
  seen = ask([at(20.0, 0.2, -1.8), at(20.0, -0.2, -1.6497)], [path(ahead, 0.5)], settings)
  expect seen.counts.ground == 2 and seen.described() == ["blocked 0.00, obstacle 17.00"]
}

// These are exactly 15% apart, but their heights round to 0 and 301 mm.
test "rounding doesn't make ground that's right at the slope limit too steep" {
  sweep = [above_road(20.0, -1.001, 0.0004), above_road(20.0, 1.001, 0.3007)]
  expect answer_for(sweep, path(ahead, 2.002)) == "unknown 0.00"
}

// A wedge is taken to be level from side to side, so it makes obstacles of some of a hillside.
fn only_ground(sweep: [Point], settings: Settings) -> List<Point> {
  var points = copy sweep, directions = [Direction {}; 360]
  loop {
    counts = split(settings, Motion {}, edit points, edit directions)
    if counts.ground == points.size { return points }
    points.truncate(counts.ground)
  }
}

test "ground that's within the slope limit in every direction blocks no path" (seed: u64) {
  var rng = random.new(seed)
  settings = Settings { ..car, slope_limit: 0.125 + F64(rng.below(4)) / 40.0 }

  // Ridges and furrows, whose sides are right at the limit.
  (bearing, period) = (tau * rng.float(), 1.0 + 20.0 * rng.float())
  sweep = List.filled_by(1000, _ => {
    (x, y) = (10.0 * rng.float() - 5.0, 10.0 * rng.float() - 5.0)
    across = (x * bearing.cos() + y * bearing.sin()).floor_mod(period)
    above_road(x, y, -settings.slope_limit * min(across, period - across))
  })

  routes = List.filled_by(10, _ => {
    through(
      List.filled_by(2 + rng.below(4), _ => (8.0 * rng.float() - 4.0, 8.0 * rng.float() - 4.0))
    )
  })

  asked = routes.map(waypoints => path(waypoints, 0.001 + 4.0 * rng.float()))
  seen = ask(only_ground(sweep, settings), asked, settings)
  expect seen.answers.all(answer => answer.verdict is not :blocked)
}
