// Limits, profiles and routes that the tests of several modules use.

import random
import ./profile { Limits, Sample }
import ./route { Path, Route, Waypoint, lay_out }

pub const road_limits = Limits { slope: 150_000, step: 150, headroom: 2500, scanner_height: 1800 }

// Makes a profile from pairs of a range and a height.
pub fn profile_of(pairs: [(Int, Int)]) -> List<Sample> {
  pairs.map(((range, height)) => Sample { range, height })
}

// These are round numbers, like those of `rough_profile`, so that rises often equal a limit.
pub fn random_limits(edit rng: random.Rng) -> Limits {
  Limits {
    slope: 50_000 * rng.below(8),
    step: 50 * rng.below(5),
    headroom: 500 * (1 + rng.below(5)),
    scanner_height: 500 * rng.below(8),
  }
}

// Makes uneven ground, with ties, gaps, and stray returns above and below it.
pub fn rough_profile(edit rng: random.Rng) -> List<Sample> {
  var samples = List<Sample>(), range = 0, level = 0
  for _ in 0..rng.below(60) {
    range += 250 * rng.below(if rng.below(6) == 0 { 40 } else { 4 })
    level += 50 * (rng.below(6) - 2)
    stray = if rng.below(8) == 0 { 100 * (rng.below(40) - 5) } else { 0 }
    samples.push(Sample { range, height: level + stray })
  }

  samples
}

// A short run is a meter, and the headroom is only three steps, so that a few returns can bring
// several rules into play at once.
pub const tight_limits = Limits { slope: 100_000, step: 100, headroom: 300, scanner_height: 1000 }

// Makes a few returns on or near a road that keeps to `tight_limits`, at whole short runs and half
// steps.
pub fn small_profile(edit rng: random.Rng) -> List<Sample> {
  var samples = List<Sample>(), range = 0, road = 0
  for _ in 0..rng.below(9) {
    meters = rng.below(if rng.below(2) == 0 { 7 } else { 3 })
    range += 1000 * meters
    road += 100 * (rng.below(2 * meters + 1) - meters)
    stray = if rng.below(2) == 0 { 50 * (rng.below(18) - 4) } else { 0 }
    samples.push(Sample { range, height: road + stray })
  }

  samples.sorted_by(sample => (sample.range, sample.height))
}

// Lays out a path through some corners, in meters. Returns none if it's a bad one.
pub fn try_route(corners: [(F64, F64)], width: F64 = 2.0, longest_gap: F64 = 5.0) -> Route? {
  waypoints = corners.map(((x, y)) => Waypoint { x, y })
  lay_out(Path { waypoints, width, longest_gap })
}

pub fn route_of(corners: [(F64, F64)], width: F64 = 2.0) -> Route {
  try_route(corners, width) else panic("the path is valid")
}

pub const straight_corners: List<(F64, F64)> = [(3.0, 0.0), (43.0, 0.0)]

// A place in a square of this size, with the scanner at its center.
pub fn random_in_square(size: F64, edit rng: random.Rng) -> (F64, F64) {
  (size * (rng.float() - 0.5), size * (rng.float() - 0.5))
}
