// Defines the answer for one wedge: each return's class, and the clearance. rules.stet has the
// rules that this answer keeps. This is never run, and calls none of the code that it judges.

import ./clearance { Clearance }
import ./expected { Passed }
import ./profile { Class, Limits, Sample, under_car }
import ./terms { are_near, is_drivable, towers_over }

// The class of each sample.
pub spec fn classes_of(samples: [Sample], limits: Limits) -> [Class] {
  opaque

  claim result.size == samples.size

  outward = outward_classes(samples.size, samples, limits)
  over_hidden_road(samples, over_next_ground(samples, outward, limits), limits)
}

// What's overhead becomes an obstacle if the next ground leaves too little room under it.
pub spec fn over_next_ground(samples: [Sample], classes: [Class], limits: Limits) -> [Class] {
  require classes.size == samples.size

  range_list(0, samples.size).map(at => {
    is_low =
      not terms.next_ground_is_below(samples, classes, at, samples[at].height - limits.headroom)
    if classes[at] is :overhead and is_low { Class.obstacle } else { classes[at] }
  })
}

// So it does if a hidden road might.
pub spec fn over_hidden_road(samples: [Sample], classes: [Class], limits: Limits) -> [Class] {
  require classes.size == samples.size

  range_list(0, samples.size).map(at => {
    may_be_low = terms.is_road_hidden(samples[at], samples, classes, limits)
      and not terms.clears_steepest_road(samples[at], samples, classes, limits)
    if classes[at] is :overhead and may_be_low { Class.obstacle } else { classes[at] }
  })
}

// Whether `sample` is more than `margin` above the ground that's expected on first reaching it.
pub spec fn clears_expected_ground(
  sample: Sample,
  margin: Int,
  samples: [Sample],
  limits: Limits,
) -> Bool {
  earlier = outward_classes(samples.find(sample) else 0, samples, limits)
  expected.is_above(sample, margin, passed_in(samples, earlier).open_ground(limits))
}

// The classes that the first `count` samples get on the way out.
pub spec fn outward_classes(count: Int, samples: [Sample], limits: Limits) -> [Class] {
  require 0 <= count <= samples.size
  claim result.size == count

  if count == 0 { return [] }
  earlier = outward_classes(count - 1, samples, limits)
  earlier + [next_class(samples, earlier, limits)]
}

// The class on the way out of the sample that follows those with the `earlier` classes.
pub spec fn next_class(samples: [Sample], earlier: [Class], limits: Limits) -> Class {
  opaque

  require earlier.size < samples.size

  at = earlier.size
  sample = samples[at]
  if at > 0 and sample == samples[at - 1] { return earlier[at - 1] }

  passed = passed_in(samples, earlier)
  open_ground = passed.open_ground(limits)
  has_room_under = sample.height - ground_before(at, samples, earlier).height > limits.headroom
    and expected.is_above(sample, limits.headroom, open_ground)

  is_steep = any foot in samples { towers_over(sample, foot, limits) }
    or not is_drivable(under_car, sample, limits)
    or any near, class in earlier {
      class is :ground and not is_drivable(samples[near], sample, limits)
    }

  is_doubtful = expected.is_above(sample, limits.step, open_ground)
    and (passed.ends_in_obstacle(limits)
      or is_foot_of_face(sample, samples[at + 1..], limits)
      or terms.has_beam_under(sample, samples, limits))

  if has_room_under { :overhead } else if is_steep or is_doubtful { :obstacle } else { :ground }
}

// Whether a return towers over `foot` by at most the headroom, and is within a short run beyond it
// or is the first after that to be so low.
pub spec fn is_foot_of_face(foot: Sample, beyond: [Sample], limits: Limits) -> Bool {
  any at, top in beyond {
    towers_over(top, foot, limits)
      and top.height - foot.height <= limits.headroom
      and every between in 0..at {
        are_near(beyond[between], foot, limits)
          or beyond[between].height - foot.height > limits.headroom
      }
  }
}

pub spec fn passed_in(samples: [Sample], classes: [Class]) -> Passed {
  require classes.size <= samples.size

  class = classes.last() else return Passed {}
  sample = samples[classes.size - 1]
  before = passed_in(samples, classes[..classes.size - 1])
  match class {
    :ground => Passed { ..before, ground: before.ground + [sample] }
    :obstacle => Passed { ..before, obstacles: before.obstacles + [sample] }
    :overhead => before
  }
}

// `obstacle` is the range of the first obstacle, and `ground_end` that of the farthest clear
// ground.
pub spec fn is_clearance(
  clearance: Clearance,
  samples: [Sample],
  classes: [Class],
  limits: Limits,
) -> Bool {
  require classes.size == samples.size

  reaches_all = every at, sample in samples {
    if is_clear_ground(at, samples, classes, limits) {
      clearance.ground_end is some(end) and sample.range <= end
    }
  }

  goes_no_farther = if clearance.ground_end is some(end) {
    any at, sample in samples {
      is_clear_ground(at, samples, classes, limits) and sample.range == end
    }
  }

  nearest = if classes.find(:obstacle) is some(at) { some(samples[at].range) } else { none }
  reaches_all and goes_no_farther and clearance.obstacle == nearest
}

// Ground is clear if it comes before every obstacle, and isn't beside a hole.
pub spec fn is_clear_ground(at: Int, samples: [Sample], classes: [Class], limits: Limits) -> Bool {
  require 0 <= at < samples.size, classes.size == samples.size

  classes[at] is :ground
    and if classes.find(:obstacle) is some(first) {
      at < first
        and not (are_near(samples[at], samples[first], limits)
          and is_hole(samples[first], samples, classes, limits))
    }
}

// Whether a return near `obstacle` is more than a step below the last ground before that stretch.
pub spec fn is_hole(obstacle: Sample, samples: [Sample], classes: [Class], limits: Limits) -> Bool {
  require classes.size == samples.size

  start = samples.find_where(sample => are_near(sample, obstacle, limits)) else return false
  rim = ground_before(start, samples, classes)
  any sample in samples {
    are_near(sample, obstacle, limits) and rim.height - sample.height > limits.step
  }
}

// The last ground before an index. If there's none, that's the road under the car.
pub spec fn ground_before(at: Int, samples: [Sample], classes: [Class]) -> Sample {
  require 0 <= at <= classes.size <= samples.size

  last = classes[..at].find_last_where(class => class is :ground) else return under_car
  samples[last]
}
