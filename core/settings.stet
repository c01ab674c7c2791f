// Checks and rounds a caller's settings.

import ./body as bodies { Body, Hull, to_hull }
import ./motion { Motion, Vector }
import ./problem { Problem }
import ./profile { Limits, max_slope, slope_scale }
import ./units { is_nearest_millimeter, to_unsigned_millimeters }

// What the car is like. Lengths are in meters.
pub data Settings {
  // Where the scanner is, from the car's origin. That's on the road, so z is the scanner's height.
  scanner: Vector,
  // The steepest ground, as rise over run: 0.15 is 15%.
  slope_limit: F64,
  // The tallest sudden rise that's still ground. It has to cover the scanner's noise too.
  step_allowance: F64,
  // The room that the car needs above the ground. Only what's higher can be overhead. The beams can
  // miss a bridge's lowest part, so add the beams' spacing at the range that matters. For 64 beams
  // over 40 degrees, that's 27 cm at 24 m.
  headroom: F64,
  // The car's own body, if the scanner can see it. With none, no return is the car's own.
  body: Body? = none,
}

// Checks and rounds every setting but the body.
pub fn to_limits(settings: Settings) -> Limits fails Problem {
  claim if are_valid(settings, Motion {}) { succeeds }
  claim if succeeds {
    (F64(result.slope) - settings.slope_limit * 1e6).abs() <= 0.501
  }

  claim if succeeds { is_nearest_millimeter(result.step, settings.step_allowance) }
  claim if succeeds { is_nearest_millimeter(result.headroom, settings.headroom) }
  claim if succeeds {
    is_nearest_millimeter(result.scanner_height, settings.scanner.z)
  }

  if not settings.scanner.is_finite() or settings.scanner.z <= 0.0 { fail :bad_scanner }
  scanner_height = to_unsigned_millimeters(settings.scanner.z) else fail :bad_scanner
  slope = (settings.slope_limit * F64(slope_scale)).round().to_int(0, max_slope)
    else fail :bad_slope_limit
  step = to_unsigned_millimeters(settings.step_allowance) else fail :bad_step_allowance
  headroom = to_unsigned_millimeters(settings.headroom) else fail :bad_headroom
  if headroom <= step { fail :bad_headroom }
  Limits { slope, step, headroom, scanner_height }
}

// Checks and rounds the body. Returns none if there isn't one.
pub fn check_body(settings: Settings) -> Hull? fails Problem {
  body = settings.body else return none
  some(to_hull(body) else fail :bad_body)
}

// The rounded body, for claims. They have to cover refused calls too, so a bad body counts as none.
pub spec fn hull_of(settings: Settings) -> Hull? { to_hull(try settings.body) }

// The headroom needs 2 mm to be sure that it's still more than the step once both are rounded.
pub spec fn are_valid(settings: Settings, motion: Motion) -> Bool {
  is_real_car(settings.scanner, motion)
    and settings.scanner.z <= 1e6
    and 0.0 <= settings.slope_limit <= 1000.0
    and 0.0 <= settings.step_allowance <= 1e6
    and settings.step_allowance + 0.002 <= settings.headroom <= 1e6
    and (if settings.body is some(body) { bodies.is_valid(body) })
}

// No setting is outside its limits by as much as the unit that it's rounded to.
pub spec fn are_valid_once_rounded(settings: Settings, motion: Motion) -> Bool {
  is_real_car(settings.scanner, motion)
    and settings.scanner.z < 1e6 + 0.001
    and -0.000001 < settings.slope_limit < 1000.000001
    and -0.001 < settings.step_allowance < 1e6 + 0.001
    and -0.001 < settings.headroom < 1e6 + 0.001
    and (if settings.body is some(body) { bodies.is_valid_once_rounded(body) })
}

spec fn is_real_car(scanner: Vector, motion: Motion) -> Bool {
  scanner.z > 0.0 and every vector in [scanner, motion.velocity, motion.turn_rate] {
    vector.x.is_finite() and vector.y.is_finite() and vector.z.is_finite()
  }
}
