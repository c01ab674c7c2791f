// The points that a caller passes in.

// One laser return. It's in meters from the scanner, along the car's axes: x forward, y to the left
// and z up.
pub data Point {
  x: F32,
  y: F32,
  z: F32,
  // When it was measured, in seconds after the instant that the sweep is corrected to. It's
  // negative if it was measured before. It has to be from -1 to 1.
  time: F32,
  // This is the caller's own, such as an index into its log. It's carried along and never read.
  id: u32,
}

// Some drivers write (0, 0, 0) for a beam that had no return.
pub fn Point.is_placeholder(self) -> Bool { @x == 0.0 and @y == 0.0 and @z == 0.0 }

// A time that's farther from 0 is from another clock, such as a log's. Correcting by it would move
// an obstacle far out of the way.
pub fn Point.is_timely(self) -> Bool { @time.abs() <= 1.0 }
