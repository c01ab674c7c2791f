// Follows the ground outward along one wedge, and gives each return its class.

import ./beams { find_undercut }
import ./consequences
import ./exact
import ./profile {
  Class, Height, Limits, Sample, is_in_order, is_outward, last_ground, slope_scale, under_car,
}
import ./rises { find_raised }
import ./rules
import ./trend { Trend }
import ./terms

// Returns the class of each sample.
pub fn classify(samples: [Sample], limits: Limits) -> List<Class> {
  proved require is_outward(samples)
  claim result.size == samples.size

  // **No steep ground.**
  claim rules.no_ground_towers(samples, result, limits)
  claim rules.ground_is_drivable(samples, result, limits)

  // **No beam passes under a rise in the ground.**
  claim if is_in_order(samples) {
    rules.no_ground_floats(samples, result, limits)
      and rules.barriers_over_level_road_are_obstacles(samples, result, limits)
  } by {
    consequences.undercut_returns_follow_rule(samples, limits)
  }

  // **Nothing low is overhead.**
  claim rules.overhead_clears_ground_before(samples, result, limits)
  claim rules.overhead_clears_ground_after(samples, result, limits)
  claim rules.overhead_clears_hidden_road(samples, result, limits)

  // **One place, one class.**
  claim rules.repeats_share_class(samples, result)

  // **Nothing is an obstacle without a reason.**
  claim result == exact.classes_of(samples, limits)

  // **Open road is ground.**
  claim if terms.is_open_road(samples, limits) {
    every class in result { class is :ground }
  } by {
    consequences.open_road_has_no_obstacle(samples.size, samples, limits)
  }

  // **A bridge is overhead.**
  claim if is_in_order(samples) {
    rules.bridges_are_overhead(samples, result, limits)
      and rules.bridges_over_level_road_are_overhead(samples, result, limits)
  } by {
    consequences.bridges_follow_rule(samples, limits)
  }

  var classes = follow_ground(samples, limits)
  proof consequences.next_ground_keeps_repeats(samples, classes, limits)
  recheck_overhead(samples, limits, edit classes)
  proof consequences.one_check_for_hidden_road_is_enough(samples, classes, limits)
  recheck_over_hidden_road(samples, limits, edit classes)
  classes
}

fn follow_ground(samples: [Sample], limits: Limits) -> List<Class> {
  proved require is_outward(samples)
  claim result.size == samples.size
  claim rules.no_ground_towers(samples, result, limits)
  claim rules.ground_is_drivable(samples, result, limits)
  claim rules.overhead_clears_ground_before(samples, result, limits)
  claim rules.repeats_share_class(samples, result)
  claim result == exact.outward_classes(samples.size, samples, limits)

  raised = find_raised(samples, limits)
  undercut = find_undercut(samples, limits)
  var classes = List<Class>(), trail = Trail {}, trend = Trend()
  spec var last_at = -1
  for at, sample in samples {
    invariant classes.size == at and -1 <= last_at < at
    invariant if last_at < 0 {
      trail.last == under_car
    } else {
      trail.last == samples[last_at] and classes[last_at] is :ground
    }

    invariant terms.has_no_ground(classes, last_at + 1, at)
    invariant trend.is_valid(if at > 0 { samples[at - 1].range } else { 0 }, limits)
    invariant trend.passed == exact.passed_in(samples, classes)
    invariant classes == exact.outward_classes(at, samples, limits)
    invariant rules.no_ground_towers(samples, classes, limits)
    invariant trail.covers_passed_ground(samples, classes, limits)
    invariant every left in 0..trail.passed {
      at > 0 and not limits.is_short(samples[at - 1].range - samples[left].range)
    }

    trail.advance_to(sample, samples, classes, limits)
    has_room_under = sample.height - trail.last.height > limits.headroom
      and trend.passes_under(sample, limits.headroom)

    class: Class = if at > 0 and sample == samples[at - 1] {
      // An obstacle changes the trend, so a second return from the same place could be judged
      // differently. Which of them is second depends on the order of the sweep.
      classes[at - 1]
    } else if has_room_under {
      :overhead
    } else if raised[at] or limits.is_too_steep(sample.height.abs(), sample.range) {
      :obstacle
    } else if trail.drops_steeply_to(sample, limits) {
      :obstacle
    } else if not trend.passes_under(sample, limits.step) {
      :ground
    } else if undercut[at] {
      :obstacle  // No beam can pass under a road.
    } else if trend.is_behind_obstacle() or starts_face(sample, samples[at + 1..], limits) {
      // After a long gap, even a bumper or a car's roof is within the slope limit.
      :obstacle
    } else {
      :ground  // The slope has changed.
    }

    prove trail.last == exact.ground_before(at, samples, classes)
    prove trend.is_valid(sample.range, limits)
    prove trend.is_behind_obstacle() == trend.passed.ends_in_obstacle(limits)
    prove raised[at]
      or trail.drops_steeply_to(sample, limits) == any near, earlier in classes {
        earlier is :ground and not terms.is_drivable(samples[near], sample, limits)
      }

    prove class == exact.next_class(samples, classes, limits) by {
      unfold exact.next_class(samples, classes, limits)
    }

    match class {
      :ground => {
        spec last_at = at
        trail.last = sample
        trend.add_ground(sample, limits)
      }
      :obstacle => trend.add_obstacle(sample, limits)
      :overhead => {}
    }

    classes.push(class)
  }

  classes
}

// Whether something that's low enough to hit rises steeply just beyond `foot`. This looks a short
// run ahead and then one such return further, since the beams may be far apart.
fn starts_face(foot: Sample, beyond: [Sample], limits: Limits) -> Bool {
  proved require is_outward(beyond) and every sample in beyond { foot.range <= sample.range }
  claim result == exact.is_foot_of_face(foot, beyond, limits)

  for sample in beyond {
    rise = sample.height - foot.height
    run = sample.range - foot.range

    // Nothing low is steep from here on, and looking further would take quadratic time.
    if not limits.is_too_steep(limits.headroom, run) { break }
    if rise > limits.headroom { continue }
    if limits.is_too_steep(rise, run) { return true }
    if not limits.is_short(run) { break }
  }

  false
}

// On the way out, only the ground before a return is known. Where the road climbs, the ground after
// it may show that there isn't room under it after all.
fn recheck_overhead(samples: [Sample], limits: Limits, edit classes: [Class]) {
  require classes.size == samples.size
  claim classes == exact.over_next_ground(samples, old classes, limits)
  claim rules.overhead_clears_ground_after(samples, classes, limits)

  var needed_height = Int.min_value()
  for at, sample in reverse samples {
    invariant classes[at..] == exact.over_next_ground(samples, old classes, limits)[at..]
    invariant every height: Height {
      (height > needed_height)
        == terms.next_ground_is_below(samples, old classes, at, height - limits.headroom)
    }

    match classes[at] {
      :ground => needed_height = sample.height + limits.headroom
      :overhead => if sample.height <= needed_height { classes[at] = :obstacle }
      :obstacle => {}
    }
  }
}

// Behind an obstacle and past the last ground, the road may climb unseen, and then a car on it
// looks like a bridge. So that road is taken to climb at the slope limit.
//
// This has to come last, since `recheck_overhead` may find the nearest obstacle.
fn recheck_over_hidden_road(samples: [Sample], limits: Limits, edit classes: [Class]) {
  require classes.size == samples.size
  proved require is_outward(samples)

  // **Nothing else changes,** so a bridge with ground seen beyond it stays overhead.
  claim classes == exact.over_hidden_road(samples, old classes, limits)

  nearest_obstacle = samples[classes.find(:obstacle) else return]
  last = last_ground(samples, classes) else under_car
  for at, sample in samples {
    if classes[at] is not :overhead { continue }

    run = sample.range - last.range
    is_hidden = run >= 0 and not limits.is_short(sample.range - nearest_obstacle.range)
    spare_room = sample.height - last.height - limits.headroom
    if is_hidden and spare_room * slope_scale <= limits.slope * run { classes[at] = :obstacle }
  }
}

// Sums up the ground that has been accepted so far.
type Trail {
  last: Sample = under_car,
  passed: Size = 0,                          // How many samples are more than a short run behind.
  highest_intercept: Int = Int.min_value(),  // Of the ground among those.
}

spec fn Trail.covers_passed_ground(
  self,
  samples: [Sample],
  classes: [Class],
  limits: Limits,
) -> Bool {
  @passed <= classes.size
    and every at in 0..@passed {
      if classes[at] is :ground { falling_intercept(samples[at], limits) <= @highest_intercept }
    }
    and (@highest_intercept == Int.min_value() or any at in 0..@passed {
      classes[at] is :ground and falling_intercept(samples[at], limits) == @highest_intercept
    })
}

fn Trail.advance_to(
  edit self,
  sample: Sample,
  samples: [Sample],
  classes: [Class],
  limits: Limits,
) {
  proved require classes.size <= samples.size and @covers_passed_ground(samples, classes, limits)

  while @passed < classes.size and not limits.is_short(sample.range - samples[@passed].range) {
    if classes[@passed] is :ground {
      @highest_intercept = max(@highest_intercept, falling_intercept(samples[@passed], limits))
    }

    @passed += 1
  }
}

// Ground within a short run needs no test. If it were too far above `sample` it would be raised.
fn Trail.drops_steeply_to(self, sample: Sample, limits: Limits) -> Bool {
  falling_intercept(sample, limits) < @highest_intercept
}

// The height, at range 0 and times `slope_scale`, of the line that falls to a sample at the slope
// limit. The fall from one sample to another is over the limit when this goes down.
fn falling_intercept(sample: Sample, limits: Limits) -> Int {
  sample.height * slope_scale + limits.slope * sample.range
}
