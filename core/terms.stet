// The words that rules.stet and exact.stet use to talk about one wedge. They call none of the code
// that they judge. In each, `classes` has the class of each of the first samples.

import ./profile { Class, Limits, Sample, slope_scale, under_car }

// Whether `top` is too steeply above `foot`, which is nearer or at most a short run beyond.
pub spec fn towers_over(top: Sample, foot: Sample, limits: Limits) -> Bool {
  rise = top.height - foot.height
  run = top.range - foot.range
  rise > limits.step
    and rise * slope_scale > limits.slope * run
    and limits.slope * -run <= limits.step * slope_scale
}

// Whether a car could go either way between two samples without breaking the limits.
pub spec fn is_drivable(a: Sample, b: Sample, limits: Limits) -> Bool {
  rise = (a.height - b.height).abs()
  rise <= limits.step or rise * slope_scale <= limits.slope * (a.range - b.range).abs()
}

// Whether two returns are within a short run of each other.
pub spec fn are_near(a: Sample, b: Sample, limits: Limits) -> Bool {
  limits.slope * (a.range - b.range).abs() <= limits.step * slope_scale
}

// Whether the line from the scanner to `far` is more than a step below `near`, on its way there.
// Both heights are multiplied by the range of `far`, so that nothing is rounded.
pub spec fn beam_passes_under(far: Sample, near: Sample, limits: Limits) -> Bool {
  beam = limits.scanner_height * far.range + (far.height - limits.scanner_height) * near.range
  near.range < far.range and beam < (near.height - limits.step) * far.range
}

pub spec fn has_beam_under(sample: Sample, samples: [Sample], limits: Limits) -> Bool {
  any far in samples { beam_passes_under(far, sample, limits) }
}

pub spec fn next_ground_is_below(
  samples: [Sample],
  classes: [Class],
  from: Int,
  height: Int,
) -> Bool {
  require from >= 0, classes.size <= samples.size

  every far in from..classes.size {
    if classes[far] is :ground and has_no_ground(classes, from, far) {
      samples[far].height < height
    }
  }
}

// Whether `sample` is more than a short run beyond an obstacle, with no ground farther out.
pub spec fn is_road_hidden(
  sample: Sample,
  samples: [Sample],
  classes: [Class],
  limits: Limits,
) -> Bool {
  require classes.size <= samples.size

  is_behind_obstacle = any at, class in classes {
    class is :obstacle
      and limits.slope * (sample.range - samples[at].range) > limits.step * slope_scale
  }

  is_behind_obstacle and every at, class in classes {
    if class is :ground { samples[at].range <= sample.range }
  }
}

// Whether `sample` is more than the headroom above a road that climbs at the slope limit from the
// last ground. If there's none, that road starts under the car.
pub spec fn clears_steepest_road(
  sample: Sample,
  samples: [Sample],
  classes: [Class],
  limits: Limits,
) -> Bool {
  require classes.size <= samples.size

  (not has_no_ground(classes, 0, classes.size) or clears_climb(sample, under_car, limits))
    and every at, class in classes {
      if class is :ground and has_no_ground(classes, at + 1, classes.size) {
        clears_climb(sample, samples[at], limits)
      }
    }
}

spec fn clears_climb(sample: Sample, start: Sample, limits: Limits) -> Bool {
  road = start.height * slope_scale + limits.slope * (sample.range - start.range)
  sample.height * slope_scale > road + limits.headroom * slope_scale
}

// Whether all the ground before an index is as high as the road under the car.
pub spec fn is_level_before(at: Int, samples: [Sample], classes: [Class]) -> Bool {
  require at <= classes.size <= samples.size

  every near in 0..at {
    if classes[near] is :ground { samples[near].height == 0 }
  }
}

pub spec fn has_ground_beyond(sample: Sample, samples: [Sample], classes: [Class]) -> Bool {
  require classes.size <= samples.size

  any at, class in classes { class is :ground and samples[at].range > sample.range }
}

// Whether a car could go between any two returns, or to any from where it stands, none is more
// than the headroom above the one before, and no beam passes under any.
pub spec fn is_open_road(samples: [Sample], limits: Limits) -> Bool {
  every at, sample in samples {
    before = samples.get(at - 1) else under_car
    sample.height - before.height <= limits.headroom
      and is_drivable(under_car, sample, limits)
      and every other in samples { is_drivable(other, sample, limits) }
      and not has_beam_under(sample, samples, limits)
  }
}

pub spec fn has_no_ground(classes: [Class], from: Int, to: Int) -> Bool {
  require from >= 0, to <= classes.size

  every at in from..to { classes[at] is not :ground }
}
