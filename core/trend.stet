// Says how high the ground is expected to be, further out along a wedge.

import ./profile { Length, Limits, Sample, under_car }

// The grade is measured over at least 5 m, so that a curb doesn't look like a hill.
const grade_baseline = 5000

// Ground that's within a short run of an obstacle is left out. It may be the bottom of that
// obstacle's face, and would then lead the trend up onto its top.
pub type Trend {
  open_ground: List<Sample> = [under_car],
  obstacle_range: Length? = none,  // The latest obstacle, until there's open ground beyond it.
} where open_ground.size > 0

pub fn Trend.new() -> Trend { Trend {} }

pub fn Trend.add_ground(edit self, sample: Sample, limits: Limits) {
  if @obstacle_range is some(range) and limits.is_short(sample.range - range) { return }
  @open_ground.push(sample)
  @obstacle_range = none
}

pub fn Trend.add_obstacle(edit self, sample: Sample, limits: Limits) {
  while @open_ground.size > 1 and limits.is_short(sample.range - @last().range) {
    _ = @open_ground.pop()
  }

  @obstacle_range = sample.range
}

pub fn Trend.is_behind_obstacle(self) -> Bool { @obstacle_range is not none }

// Whether a sample is more than `margin` above the expected ground. Ground that was climbing is
// expected to go on climbing, and ground that was falling to level out.
pub fn Trend.passes_under(self, sample: Sample, margin: Length) -> Bool {
  last = @last()
  excess = sample.height - last.height - margin
  if excess <= 0 { return false }

  far_enough_back = @open_ground.partition_point(each => last.range - each.range >= grade_baseline)
  first = @open_ground[..far_enough_back].last() else under_car
  baseline = max(last.range - first.range, grade_baseline)
  excess * baseline > (last.height - first.height) * (sample.range - last.range)
}

fn Trend.last(self) -> Sample { @open_ground[@open_ground.size - 1] }
