// The lowest and the highest of some heights, in millimeters.

import ./profile { Height, max_length }

pub data HeightRange { lowest: Height, highest: Height }

// This holds no height, and joining it to a range changes nothing.
pub const no_heights = HeightRange { lowest: max_length, highest: -max_length }

pub fn HeightRange.at(height: Height) -> HeightRange {
  HeightRange { lowest: height, highest: height }
}

pub fn HeightRange.join(self, other: HeightRange) -> HeightRange {
  HeightRange { lowest: min(@lowest, other.lowest), highest: max(@highest, other.highest) }
}

pub spec fn HeightRange.holds(self, height: Int) -> Bool { @lowest <= height <= @highest }

pub fn HeightRange.depth(self) -> Int { @highest - @lowest }
