// Follows the ground outward along one wedge, and gives each return its class.

import ./profile { Class, Limits, Sample, is_outward, slope_scale, under_car }
import ./rises { find_raised, towers_over }

// The ground's grade is measured over at least 5 m, so that a curb doesn't look like a hill.
const grade_baseline = 5000

// Whether a car could go either way between two samples without breaking the limits.
pub spec fn is_drivable(a: Sample, b: Sample, limits: Limits) -> Bool {
  rise = (a.height - b.height).abs()
  rise <= limits.step or rise * slope_scale <= limits.slope * (a.range - b.range).abs()
}

// Returns the class of each sample.
pub fn classify(samples: [Sample], limits: Limits) -> List<Class> {
  proved require is_outward(samples)
  claim result.size == samples.size

  // **No steep ground.**
  claim every at, sample in samples {
    if result[at] is :ground {
      is_drivable(under_car, sample, limits)
        and every other in samples { not towers_over(sample, other, limits) }
    }
  }

  var classes = follow_ground(samples, limits)
  recheck_overhead(samples, limits, edit classes)
  classes
}

fn follow_ground(samples: [Sample], limits: Limits) -> List<Class> {
  raised = find_raised(samples, limits)
  var classes = List<Class>(), trail = Trail {}, is_behind_obstacle = false
  for at, sample in samples {
    trail.advance_to(sample, limits)
    class: Class = if trail.is_above_trend(sample, limits.headroom) {
      :overhead
    } else if raised[at] or limits.is_too_steep(sample.height.abs(), sample.range) {
      :obstacle
    } else if trail.drops_steeply_to(sample, limits) {
      :obstacle
    } else if not trail.is_above_trend(sample, limits.step) {
      :ground
    } else if is_behind_obstacle or starts_face(sample, samples[at + 1..], limits) {
      // After a long gap, even a bumper or a car's roof is within the slope limit.
      :obstacle
    } else {
      :ground  // The slope has changed.
    }

    match class {
      :ground => {
        trail.extend_to(sample)
        is_behind_obstacle = false
      }
      :obstacle => is_behind_obstacle = true
      :overhead => {}
    }

    classes.push(class)
  }

  classes
}

// Whether something that's low enough to hit rises steeply just beyond `foot`. This looks a short
// run ahead and then one return further, since the beams may be far apart.
fn starts_face(foot: Sample, beyond: [Sample], limits: Limits) -> Bool {
  for sample in beyond {
    rise = sample.height - foot.height
    run = sample.range - foot.range
    if rise <= limits.headroom and limits.is_too_steep(rise, run) { return true }
    if not limits.is_short(run) { break }
  }

  false
}

// On the way out, only the ground before a return is known. Where the road climbs, the ground after
// it may show that there isn't room under it after all.
fn recheck_overhead(samples: [Sample], limits: Limits, edit classes: [Class]) {
  require classes.size == samples.size

  var needed_height = Int.min_value()
  for at, sample in reverse samples {
    match classes[at] {
      :ground => needed_height = sample.height + limits.headroom
      :overhead => if sample.height <= needed_height { classes[at] = :obstacle }
      :obstacle => {}
    }
  }
}

// The ground that has been accepted so far, nearest first.
type Trail {
  ground: List<Sample> = [under_car],
  grade_start: Size = 0,  // The last sample that's a whole baseline before the end, or the first.
  passed: Size = 0,  // How many samples are more than a short run behind.
  highest_intercept: Int = Int.min_value(),  // Of the samples that were passed.
}

fn Trail.extend_to(edit self, sample: Sample) {
  @ground.push(sample)
  while sample.range - @ground[@grade_start + 1].range >= grade_baseline { @grade_start += 1 }
}

fn Trail.advance_to(edit self, sample: Sample, limits: Limits) {
  while @passed < @ground.size and not limits.is_short(sample.range - @ground[@passed].range) {
    @highest_intercept = max(@highest_intercept, falling_intercept(@ground[@passed], limits))
    @passed += 1
  }
}

// Ground within a short run needs no test. If it were too far above `sample` it would be raised.
fn Trail.drops_steeply_to(self, sample: Sample, limits: Limits) -> Bool {
  falling_intercept(sample, limits) < @highest_intercept
}

// The height, at range 0 and times `slope_scale`, of the line that falls to a sample at the slope
// limit. The fall from one sample to another is over the limit when this goes down.
fn falling_intercept(sample: Sample, limits: Limits) -> Int {
  sample.height * slope_scale + limits.slope * sample.range
}

// Whether a sample is more than `margin` above where the ground is expected. Ground that was
// climbing is expected to go on climbing, and ground that was falling to level out.
fn Trail.is_above_trend(self, sample: Sample, margin: Int) -> Bool {
  last = @ground[@ground.size - 1]
  excess = sample.height - last.height - margin
  if excess <= 0 { return false }

  first = @ground[@grade_start]
  baseline = max(last.range - first.range, grade_baseline)
  excess * baseline > (last.height - first.height) * (sample.range - last.range)
}
