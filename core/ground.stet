// Follows the ground outward along one wedge, and gives each return its class.

import ./profile { Class, Limits, Sample, is_outward, slope_scale, under_car }
import ./rises { find_raised, towers_over }
import ./trend { Trend }

// Whether a car could go either way between two samples without breaking the limits.
pub spec fn is_drivable(a: Sample, b: Sample, limits: Limits) -> Bool {
  rise = (a.height - b.height).abs()
  rise <= limits.step or rise * slope_scale <= limits.slope * (a.range - b.range).abs()
}

// Returns the class of each sample.
pub fn classify(samples: [Sample], limits: Limits) -> List<Class> {
  proved require is_outward(samples)
  claim result.size == samples.size

  // **No steep ground.**
  claim every at, sample in samples {
    if result[at] is :ground {
      is_drivable(under_car, sample, limits)
        and every other in samples { not towers_over(sample, other, limits) }
    }
  }

  var classes = follow_ground(samples, limits)
  recheck_overhead(samples, limits, edit classes)
  classes
}

fn follow_ground(samples: [Sample], limits: Limits) -> List<Class> {
  proved require is_outward(samples)

  raised = find_raised(samples, limits)
  var classes = List<Class>(), trail = Trail {}, trend = Trend()
  for at, sample in samples {
    trail.advance_to(sample, limits)
    has_room_under = sample.height - trail.last().height > limits.headroom
      and trend.passes_under(sample, limits.headroom)

    class: Class = if has_room_under {
      :overhead
    } else if raised[at] or limits.is_too_steep(sample.height.abs(), sample.range) {
      :obstacle
    } else if trail.drops_steeply_to(sample, limits) {
      :obstacle
    } else if not trend.passes_under(sample, limits.step) {
      :ground
    } else if trend.is_behind_obstacle() or starts_face(sample, samples[at + 1..], limits) {
      // After a long gap, even a bumper or a car's roof is within the slope limit.
      :obstacle
    } else {
      :ground  // The slope has changed.
    }

    match class {
      :ground => {
        trail.ground.push(sample)
        trend.add_ground(sample, limits)
      }
      :obstacle => trend.add_obstacle(sample, limits)
      :overhead => {}
    }

    classes.push(class)
  }

  classes
}

// Whether something that's low enough to hit rises steeply just beyond `foot`. This looks a short
// run ahead and then one return further, since the beams may be far apart.
fn starts_face(foot: Sample, beyond: [Sample], limits: Limits) -> Bool {
  for sample in beyond {
    rise = sample.height - foot.height
    run = sample.range - foot.range
    if rise <= limits.headroom and limits.is_too_steep(rise, run) { return true }
    if not limits.is_short(run) { break }
  }

  false
}

// On the way out, only the ground before a return is known. Where the road climbs, the ground after
// it may show that there isn't room under it after all.
fn recheck_overhead(samples: [Sample], limits: Limits, edit classes: [Class]) {
  require classes.size == samples.size

  var needed_height = Int.min_value()
  for at, sample in reverse samples {
    match classes[at] {
      :ground => needed_height = sample.height + limits.headroom
      :overhead => if sample.height <= needed_height { classes[at] = :obstacle }
      :obstacle => {}
    }
  }
}

// The ground that has been accepted so far, nearest first.
type Trail {
  ground: List<Sample> = [under_car],
  passed: Size = 0,                          // How many samples are more than a short run behind.
  highest_intercept: Int = Int.min_value(),  // Of the samples that were passed.
}

fn Trail.last(self) -> Sample { @ground[@ground.size - 1] }

fn Trail.advance_to(edit self, sample: Sample, limits: Limits) {
  while @passed < @ground.size and not limits.is_short(sample.range - @ground[@passed].range) {
    @highest_intercept = max(@highest_intercept, falling_intercept(@ground[@passed], limits))
    @passed += 1
  }
}

// Ground within a short run needs no test. If it were too far above `sample` it would be raised.
fn Trail.drops_steeply_to(self, sample: Sample, limits: Limits) -> Bool {
  falling_intercept(sample, limits) < @highest_intercept
}

// The height, at range 0 and times `slope_scale`, of the line that falls to a sample at the slope
// limit. The fall from one sample to another is over the limit when this goes down.
fn falling_intercept(sample: Sample, limits: Limits) -> Int {
  sample.height * slope_scale + limits.slope * sample.range
}
