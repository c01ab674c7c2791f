// A profile is one wedge seen from the side: the range and the height of each of its returns.
// Lengths are whole millimeters, so that no decision about a slope depends on float rounding.

// This is 1,000 km. It lets a length times a slope, or times another length, fit in an Int.
pub const max_length = 1_000_000_000

// A slope is a rise over a run, in millionths.
pub const slope_scale = 1_000_000
pub const max_slope = 1000 * slope_scale

pub type Millimeters = Int where -max_length <= it <= max_length
pub type Height = Millimeters
pub type Length = Int where 0 <= it <= max_length
pub type Difference = Int where -2 * max_length <= it <= 2 * max_length
pub type Slope = Int where 0 <= it <= max_slope

pub data Sample {
  range: Length,   // The horizontal distance from the scanner.
  height: Height,  // The height above the road that the car stands on.
}

// The car stands on the ground, so that's where each wedge's ground starts.
pub const under_car = Sample { range: 0, height: 0 }

pub type Class = ground | obstacle | overhead

// The settings that a profile is judged by.
pub data Limits { slope: Slope, step: Length, headroom: Length, scanner_height: Length }

// Whether a rise is both taller than the step allowance and steeper than the slope limit.
pub fn Limits.is_too_steep(self, rise: Difference, run: Difference) -> Bool {
  rise > @step and rise * slope_scale > @slope * run
}

// Whether a run is so short that any rise over the step allowance is too steep. With a step of
// 15 cm and a slope of 15%, that's up to a meter.
pub fn Limits.is_short(self, run: Difference) -> Bool { @slope * run <= @step * slope_scale }

pub spec fn is_outward(samples: [Sample]) -> Bool {
  every far in 0..samples.size {
    every near in 0..far { samples[near].range <= samples[far].range }
  }
}

// Outward, and upward where ranges tie.
pub spec fn is_in_order(samples: [Sample]) -> Bool {
  is_outward(samples) and every far in 0..samples.size {
    every near in 0..far {
      samples[near].range < samples[far].range or samples[near].height <= samples[far].height
    }
  }
}

pub fn last_ground(samples: [Sample], classes: [Class]) -> Sample? {
  require samples.size <= classes.size

  samples[try classes[..samples.size].find_last_where(class => class is :ground)]
}
