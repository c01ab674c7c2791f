// Lemmas that get from the definitions in exact.stet to the rules in rules.stet.

import ./exact { classes_of, ground_before, next_class, outward_classes, passed_in }
import ./profile { Class, Limits, Sample, is_in_order, is_outward }
import ./rules
import ./terms

pub proof fn next_ground_keeps_repeats(samples: [Sample], classes: [Class], limits: Limits) {
  require classes.size == samples.size, rules.repeats_share_class(samples, classes)
  claim rules.repeats_share_class(samples, exact.over_next_ground(samples, classes, limits))

  // Two overhead returns in a row have the same next ground.
  prove every at in 1..samples.size {
    height = samples[at].height - limits.headroom
    if classes[at - 1] is :overhead {
      terms.next_ground_is_below(samples, classes, at - 1, height)
        == terms.next_ground_is_below(samples, classes, at, height)
    }
  }
}

pub proof fn one_check_for_hidden_road_is_enough(
  samples: [Sample],
  classes: [Class],
  limits: Limits,
) {
  spec after = exact.over_hidden_road(samples, classes, limits)

  require classes.size == samples.size, rules.repeats_share_class(samples, classes)

  claim rules.overhead_clears_hidden_road(samples, after, limits)
  claim rules.repeats_share_class(samples, after)

  // The ground is unchanged.
  prove every at, class in after { (class is :ground) == (classes[at] is :ground) }
  prove every from in 0..=classes.size {
    terms.has_no_ground(after, from, after.size) == terms.has_no_ground(classes, from, classes.size)
  }

  // So is the steepest road, which starts from the last of it.
  prove every sample in samples {
    if terms.clears_steepest_road(sample, samples, classes, limits) {
      terms.clears_steepest_road(sample, samples, after, limits)
    }
  }

  // Each new obstacle is behind an old one, so it hides no more road.
  prove every sample in samples {
    if terms.is_road_hidden(sample, samples, after, limits) {
      terms.is_road_hidden(sample, samples, classes, limits)
    }
  }
}

pub proof fn bridges_follow_rule(samples: [Sample], limits: Limits) {
  require is_in_order(samples)
  claim rules.bridges_are_overhead(samples, classes_of(samples, limits), limits)
  claim rules.bridges_over_level_road_are_overhead(samples, classes_of(samples, limits), limits)

  outward = outward_classes(samples.size, samples, limits)
  classes = classes_of(samples, limits)
  unfold classes_of(samples, limits)
  prove every at, class in classes { (class is :ground) == (outward[at] is :ground) }
  prove every at in 0..samples.size {
    ground_before(at, samples, classes) == ground_before(at, samples, outward)
  }

  prove every at, sample in samples {
    (outward[at] is :overhead)
      == (sample.height - ground_before(at, samples, outward).height > limits.headroom
        and exact.clears_expected_ground(sample, limits.headroom, samples, limits))
  } by {
    overhead_on_way_out(at, samples, limits)
  }

  prove every at, sample in samples {
    if terms.is_level_before(at, samples, classes) and sample.height > limits.headroom {
      exact.clears_expected_ground(sample, limits.headroom, samples, limits)
    }
  } by {
    level_road_is_expected_to_stay_level(at, limits.headroom, samples, limits)
  }
}

proof fn overhead_on_way_out(at: Int, samples: [Sample], limits: Limits) {
  spec outward = outward_classes(samples.size, samples, limits)

  require 0 <= at < samples.size, is_in_order(samples)

  claim (outward[at] is :overhead)
    == (samples[at].height - ground_before(at, samples, outward).height > limits.headroom
      and exact.clears_expected_ground(samples[at], limits.headroom, samples, limits))

  earlier_classes_stay(at + 1, samples.size, samples, limits)
  if at > 0 and samples[at] == samples[at - 1] { overhead_on_way_out(at - 1, samples, limits) }
}

pub proof fn undercut_returns_follow_rule(samples: [Sample], limits: Limits) {
  spec classes = classes_of(samples, limits)

  require is_in_order(samples)

  claim rules.no_ground_floats(samples, classes, limits)
  claim rules.barriers_over_level_road_are_obstacles(samples, classes, limits)

  outward = outward_classes(samples.size, samples, limits)
  unfold classes_of(samples, limits)

  prove every at, sample in samples {
    if outward[at] is :ground and terms.has_beam_under(sample, samples, limits) {
      not exact.clears_expected_ground(sample, limits.step, samples, limits)
    }
  } by {
    undercut_on_way_out(at, samples, limits)
  }

  prove every at, sample in samples {
    if terms.is_level_before(at, samples, classes)
        and limits.step < sample.height <= limits.headroom {
      exact.clears_expected_ground(sample, limits.step, samples, limits)
        and outward[at] is not :overhead
    }
  } by {
    level_road_is_expected_to_stay_level(at, limits.step, samples, limits)
    overhead_on_way_out(at, samples, limits)
  }
}

proof fn undercut_on_way_out(at: Int, samples: [Sample], limits: Limits) {
  require 0 <= at < samples.size, is_in_order(samples)
  claim if outward_classes(samples.size, samples, limits)[at] is :ground
      and terms.has_beam_under(samples[at], samples, limits) {
    not exact.clears_expected_ground(samples[at], limits.step, samples, limits)
  }

  earlier_classes_stay(at + 1, samples.size, samples, limits)
  if at > 0 and samples[at] == samples[at - 1] { undercut_on_way_out(at - 1, samples, limits) }
}

proof fn earlier_classes_stay(fewer: Int, count: Int, samples: [Sample], limits: Limits) {
  require 0 <= fewer <= count <= samples.size
  claim outward_classes(count, samples, limits)[..fewer] == outward_classes(fewer, samples, limits)

  if fewer < count { earlier_classes_stay(fewer, count - 1, samples, limits) }
}

proof fn level_road_is_expected_to_stay_level(
  at: Int,
  margin: Int,
  samples: [Sample],
  limits: Limits,
) {
  require 0 <= at < samples.size
  claim if terms.is_level_before(at, samples, classes_of(samples, limits)) {
    exact.clears_expected_ground(samples[at], margin, samples, limits)
      == (samples[at].height > margin)
  }

  first = samples.find(samples[at]) else 0
  earlier = outward_classes(first, samples, limits)
  earlier_classes_stay(first, samples.size, samples, limits)
  if terms.is_level_before(at, samples, classes_of(samples, limits)) {
    passed_ground_is_level(samples, earlier)
    prove every each in passed_in(samples, earlier).open_ground(limits) { each.height == 0 }
  }
}

proof fn passed_ground_is_level(samples: [Sample], classes: [Class]) {
  require classes.size <= samples.size, terms.is_level_before(classes.size, samples, classes)
  claim every each in passed_in(samples, classes).ground { each.height == 0 }

  if classes.size > 0 { passed_ground_is_level(samples, classes[..classes.size - 1]) }
}

pub proof fn open_road_has_no_obstacle(count: Int, samples: [Sample], limits: Limits) {
  require 0 <= count <= samples.size, is_outward(samples), terms.is_open_road(samples, limits)
  claim every class in outward_classes(count, samples, limits) { class is :ground }
  claim passed_in(samples, outward_classes(count, samples, limits)).obstacles.size == 0

  if count > 0 {
    open_road_has_no_obstacle(count - 1, samples, limits)
    prove every a in samples {
      every b in samples { not terms.towers_over(a, b, limits) }
    }
  }
}
