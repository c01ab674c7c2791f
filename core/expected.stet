// Defines the expected ground, for claims. This is never run, and calls none of the code in
// trend.stet, which is proved to follow it.

import ./profile { Limits, Sample, under_car }
import ./terms { are_near }

// The ground and the obstacles that have been passed on the way out, nearest first.
pub spec data Passed { ground: List<Sample> = [], obstacles: List<Sample> = [] }

// The ground that's more than a short run from every obstacle.
pub spec fn Passed.open_ground(self, limits: Limits) -> [Sample] {
  @ground.filter(each => is_apart(each, @obstacles, limits))
}

pub spec fn is_apart(sample: Sample, obstacles: [Sample], limits: Limits) -> Bool {
  every obstacle in obstacles { not are_near(sample, obstacle, limits) }
}

// Whether there's an obstacle with no open ground beyond it.
pub spec fn Passed.ends_in_obstacle(self, limits: Limits) -> Bool {
  last = @open_ground(limits).last() else under_car
  any obstacle in @obstacles { obstacle.range >= last.range }
}

// Whether `sample` is more than `margin` above a line that goes on from the last open ground. That
// line has the grade of the last 5 m or more, or is level if they didn't climb.
pub spec fn is_above(sample: Sample, margin: Int, open_ground: [Sample]) -> Bool {
  last = open_ground.last() else under_car
  first = open_ground.last_where(each => last.range - each.range >= 5000) else under_car
  climb = max(last.height - first.height, 0)
  run = max(last.range - first.range, 5000)
  (sample.height - margin - last.height) * run > climb * (sample.range - last.range)
}

// If just the first `kept` of the open ground are apart from a new obstacle, those stay open.
pub proof fn obstacle_cuts_open_ground(
  passed: Passed,
  obstacle: Sample,
  kept: Int,
  limits: Limits,
) {
  spec open = passed.open_ground(limits)

  require 0 <= kept <= open.size
  require every at, each in open { are_near(each, obstacle, limits) == (at >= kept) }

  claim Passed { ..passed, obstacles: passed.obstacles + [obstacle] }.open_ground(limits)
    == open[..kept]

  obstacle_filters_ground(passed.ground, passed.obstacles, obstacle, limits)
  filter_all(open[..kept], each => not are_near(each, obstacle, limits))
  filter_none(open[kept..], each => not are_near(each, obstacle, limits))
}

proof fn obstacle_filters_ground(
  ground: [Sample],
  earlier: [Sample],
  obstacle: Sample,
  limits: Limits,
) {
  claim ground.filter(each => is_apart(each, earlier + [obstacle], limits))
    == ground
      .filter(each => is_apart(each, earlier, limits))
      .filter(each => not are_near(each, obstacle, limits))

  if ground.last() is some(last) {
    obstacle_filters_ground(ground[..ground.size - 1], earlier, obstacle, limits)
  }
}
