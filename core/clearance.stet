// Says how far one wedge is clear.

import ./profile { Class, Length, Sample, is_outward }

pub type Verdict =
  // Neither ground nor an obstacle was seen. This is first so that zeroed memory says it.
  | unknown
  // Ground was seen, and no obstacle.
  | clear
  // An obstacle was seen.
  | blocked

pub data Clearance {
  ground_end: Length?,  // The range of the last ground before any obstacle.
  obstacle: Length?,    // The range of the nearest obstacle.
}

pub fn Clearance.verdict(self) -> Verdict {
  if @obstacle is not none { return :blocked }
  if @ground_end is not none { :clear } else { :unknown }
}

// The clear stretch ends at the last ground and not at the obstacle. The road between them wasn't
// seen, and if the obstacle is the far side of a hole, there isn't any.
pub fn measure(samples: [Sample], classes: [Class]) -> Clearance {
  require classes.size == samples.size
  proved require is_outward(samples)

  // **Clear means seen.**
  claim if result.ground_end is some(end) {
    any at, sample in samples { classes[at] is :ground and sample.range == end }
  }

  // **No obstacle is missed.**
  claim every at, sample in samples {
    if classes[at] is :obstacle {
      result.obstacle is some(nearest) and (result.ground_end else 0) <= nearest <= sample.range
    }
  }

  var ground_end: Length? = none
  for at, sample in samples {
    match classes[at] {
      :ground => ground_end = sample.range
      :obstacle => return Clearance { ground_end, obstacle: sample.range }
      :overhead => {}
    }
  }

  Clearance { ground_end, obstacle: none }
}
