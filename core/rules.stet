// The rules that one wedge's classes keep: first what must never happen, and then what always must.
// They call none of the code that they judge. In each, `classes` has the class of each of the first
// samples.

import ./exact { clears_expected_ground, ground_before }
import ./profile { Class, Limits, Sample, under_car }
import ./terms {
  clears_steepest_road, has_beam_under, has_ground_beyond, has_no_ground, is_drivable,
  is_level_before, is_road_hidden, next_ground_is_below, towers_over,
}

// ---- What must never happen ----

// No ground towers over any return, of whatever class.
pub spec fn no_ground_towers(samples: [Sample], classes: [Class], limits: Limits) -> Bool {
  every at, class in classes {
    if class is :ground {
      every foot in samples { not towers_over(samples[at], foot, limits) }
    }
  }
}

// There's no steep rise or drop between any two ground returns, or from the road under the car.
pub spec fn ground_is_drivable(samples: [Sample], classes: [Class], limits: Limits) -> Bool {
  every far, class in classes {
    if class is :ground {
      is_drivable(under_car, samples[far], limits) and every near in 0..far {
        if classes[near] is :ground { is_drivable(samples[near], samples[far], limits) }
      }
    }
  }
}

// No ground that a beam passes under is more than a step above the expected ground.
pub spec fn no_ground_floats(samples: [Sample], classes: [Class], limits: Limits) -> Bool {
  require classes.size == samples.size

  every at, sample in samples {
    if classes[at] is :ground and has_beam_under(sample, samples, limits) {
      not clears_expected_ground(sample, limits.step, samples, limits)
    }
  }
}

// What's overhead is more than the headroom above the last ground before it. If there's none,
// that's the road under the car.
pub spec fn overhead_clears_ground_before(
  samples: [Sample],
  classes: [Class],
  limits: Limits,
) -> Bool {
  every at, class in classes {
    if class is :overhead {
      (not has_no_ground(classes, 0, at) or samples[at].height > limits.headroom)
        and every near in 0..at {
          if classes[near] is :ground and has_no_ground(classes, near + 1, at) {
            samples[at].height - samples[near].height > limits.headroom
          }
        }
    }
  }
}

// What's overhead is more than the headroom above the first ground after it.
pub spec fn overhead_clears_ground_after(
  samples: [Sample],
  classes: [Class],
  limits: Limits,
) -> Bool {
  every at, class in classes {
    if class is :overhead {
      next_ground_is_below(samples, classes, at, samples[at].height - limits.headroom)
    }
  }
}

// Where the road is hidden, there's room under what's overhead however that road climbs.
pub spec fn overhead_clears_hidden_road(
  samples: [Sample],
  classes: [Class],
  limits: Limits,
) -> Bool {
  every at, class in classes {
    if class is :overhead and is_road_hidden(samples[at], samples, classes, limits) {
      clears_steepest_road(samples[at], samples, classes, limits)
    }
  }
}

// ---- What always must ----

// A return with ground farther out is overhead exactly when it's more than the headroom above the
// ground before it, the ground after it and the expected ground.
pub spec fn bridges_are_overhead(samples: [Sample], classes: [Class], limits: Limits) -> Bool {
  require classes.size == samples.size

  every at, sample in samples {
    has_room_under = sample.height - ground_before(at, samples, classes).height > limits.headroom
      and next_ground_is_below(samples, classes, at, sample.height - limits.headroom)
      and clears_expected_ground(sample, limits.headroom, samples, limits)

    if has_ground_beyond(sample, samples, classes) { (classes[at] is :overhead) == has_room_under }
  }
}

// After level road, what's more than the headroom above that road and the ground beyond is
// overhead, whatever obstacles come first.
pub spec fn bridges_over_level_road_are_overhead(
  samples: [Sample],
  classes: [Class],
  limits: Limits,
) -> Bool {
  require classes.size == samples.size

  every at, sample in samples {
    is_bridge = is_level_before(at, samples, classes)
      and sample.height > limits.headroom
      and has_ground_beyond(sample, samples, classes)
      and next_ground_is_below(samples, classes, at, sample.height - limits.headroom)

    if is_bridge { classes[at] is :overhead }
  }
}

// After level road, what a beam passes under is an obstacle, if the car could go neither over it
// nor under it.
pub spec fn barriers_over_level_road_are_obstacles(
  samples: [Sample],
  classes: [Class],
  limits: Limits,
) -> Bool {
  require classes.size == samples.size

  every at, sample in samples {
    is_barrier = is_level_before(at, samples, classes)
      and limits.step < sample.height <= limits.headroom
      and has_beam_under(sample, samples, limits)

    if is_barrier { classes[at] is :obstacle }
  }
}

// A return that's at the same range and height as the one before it has the same class.
pub spec fn repeats_share_class(samples: [Sample], classes: [Class]) -> Bool {
  every at in 1..classes.size {
    if samples[at] == samples[at - 1] { classes[at] == classes[at - 1] }
  }
}
