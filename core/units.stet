// Converts between a caller's meters and whole millimeters. Places and distances on a path are in a
// third unit, the tick, which plane.stet defines.

import ./profile { Length, Millimeters, max_length }

// Rounds to the nearest. Returns none for a number that isn't finite, or is then over 1,000 km.
pub fn to_millimeters(meters: F64) -> Millimeters? {
  claim if meters.abs() <= 1e6 { result is not none }
  claim if result is some(rounded) {
    meters.abs() <= 1e6 + 0.001 and is_nearest_millimeter(rounded, meters)
  }

  (meters * 1000.0).round().to_int(-max_length, max_length)
}

// This also returns none for a number that's below 0 once it's rounded.
pub fn to_unsigned_millimeters(meters: F64) -> Length? { Length.of(try to_millimeters(meters)) }

pub fn millimeters_to_meters(millimeters: Length) -> F32 {
  claim is_in_meters(result, millimeters)

  F32(F64(millimeters) / 1000.0)
}

pub proof fn rounding_keeps_order(less: F64, more: F64) {
  claim if less <= more
      and to_millimeters(less) is some(low)
      and to_millimeters(more) is some(high) {
    low <= high
  }

  if less <= more and less.abs() <= 2e6 and more.abs() <= 2e6 {
    prove less * 1000.0 <= more * 1000.0
    prove (less * 1000.0).round() <= (more * 1000.0).round()
  }
}

// The extra thousandth is for the rounding of this test's own arithmetic.
pub spec fn is_nearest_millimeter(millimeters: Millimeters, meters: F64) -> Bool {
  (F64(millimeters) - meters * 1e3).abs() <= 0.501
}

// The two lengths agree to the seven digits that an F32 has.
pub spec fn is_in_meters(meters: F32, millimeters: Length) -> Bool {
  (F64(meters) * 1000.0 - F64(millimeters)).abs() <= F64(millimeters) * 1e-7
}
