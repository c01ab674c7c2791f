// Says exactly what the answer is for one wedge, where rules.stet says what it must never be. This
// is never run, and calls none of the code that it judges.

import ./clearance { Clearance }
import ./profile { Class, Limits, Sample, under_car }
import ./rules { are_near }

// `obstacle` is the range of the first obstacle, and `ground_end` that of the farthest clear
// ground.
pub spec fn is_clearance(
  clearance: Clearance,
  samples: [Sample],
  classes: [Class],
  limits: Limits,
) -> Bool {
  require classes.size == samples.size

  reaches_all = every at, sample in samples {
    if is_clear_ground(at, samples, classes, limits) {
      clearance.ground_end is some(end) and sample.range <= end
    }
  }

  goes_no_farther = if clearance.ground_end is some(end) {
    any at, sample in samples {
      is_clear_ground(at, samples, classes, limits) and sample.range == end
    }
  }

  reaches_all
    and goes_no_farther
    and clearance.obstacle == classes.find(:obstacle).map(at => samples[at].range)
}

// Ground is clear if it comes before every obstacle, and isn't beside a hole.
pub spec fn is_clear_ground(at: Int, samples: [Sample], classes: [Class], limits: Limits) -> Bool {
  require 0 <= at < samples.size, classes.size == samples.size

  classes[at] is :ground
    and if classes.find(:obstacle) is some(first) {
      at < first
        and not (are_near(samples[at], samples[first], limits)
          and is_hole(samples[first], samples, classes, limits))
    }
}

// Whether a return near `obstacle` is more than a step below the last ground before that stretch.
pub spec fn is_hole(obstacle: Sample, samples: [Sample], classes: [Class], limits: Limits) -> Bool {
  require classes.size == samples.size

  start = samples.find_where(sample => are_near(sample, obstacle, limits)) else return false
  rim = ground_before(start, samples, classes)
  any sample in samples {
    are_near(sample, obstacle, limits) and rim.height - sample.height > limits.step
  }
}

// The last ground before an index. If there's none, that's the road under the car.
pub spec fn ground_before(at: Int, samples: [Sample], classes: [Class]) -> Sample {
  require 0 <= at <= classes.size <= samples.size

  last = classes[..at].find_last_where(class => class is :ground) else return under_car
  samples[last]
}
