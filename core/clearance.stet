// Says how far one wedge is clear.

import ./exact
import ./profile { Class, Length, Limits, Sample, is_outward, last_ground, under_car }
import ./terms { are_near }

pub type Verdict =
  // Neither ground nor an obstacle was seen. This is first so that zeroed memory says it.
  | unknown
  // Ground was seen, and no obstacle.
  | clear
  // An obstacle was seen.
  | blocked

pub data Clearance {
  ground_end: Length?,  // The range of the last ground before any obstacle.
  obstacle: Length?,    // The range of the nearest obstacle.
}

pub fn Clearance.verdict(self) -> Verdict {
  if @obstacle is not none { return :blocked }
  if @ground_end is not none { :clear } else { :unknown }
}

// The clear stretch ends at the last ground and not at the obstacle, since the road between
// them wasn't seen.
pub fn measure(samples: [Sample], classes: [Class], limits: Limits) -> Clearance {
  require classes.size == samples.size
  proved require is_outward(samples)

  // **Clear means seen.**
  claim if result.ground_end is some(end) {
    any at, sample in samples { classes[at] is :ground and sample.range == end }
  }

  // **No obstacle is missed.**
  claim every at, sample in samples {
    if classes[at] is :obstacle {
      result.obstacle is some(nearest) and (result.ground_end else 0) <= nearest <= sample.range
    }
  }

  // **All that's clear is reported.**
  claim exact.is_clearance(result, samples, classes, limits)

  first = classes.find(:obstacle)
    else return Clearance { ground_end: last_ground(samples, classes)?.range, obstacle: none }

  // If the obstacle is the far wall of a hole, the bottom of what's seen of it can pass for ground.
  // So when a return beside it is sunken, the clear stretch ends at the ground before all of those.
  obstacle = samples[first].range
  start = samples[..first].partition_point(each => not limits.is_short(obstacle - each.range))
  end = first + samples[first..].partition_point(each => limits.is_short(each.range - obstacle))
  rim = last_ground(samples[..start], classes) else under_car
  is_hole = samples[start..end].any(each => rim.height - each.height > limits.step)

  prove every at, sample in samples {
    (start <= at < end) == are_near(sample, samples[first], limits)
  }

  approach = samples[..if is_hole { start } else { first }]
  Clearance { ground_end: last_ground(approach, classes)?.range, obstacle }
}
