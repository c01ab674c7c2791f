// Limits and profiles that the tests of several modules use.

import random
import ./profile { Limits, Sample }

pub const road_limits = Limits { slope: 150_000, step: 150, headroom: 2500, scanner_height: 1800 }

// Makes a profile from pairs of a range and a height.
pub fn profile_of(pairs: [(Int, Int)]) -> List<Sample> {
  pairs.map(((range, height)) => Sample { range, height })
}

// These are round numbers, like those of `rough_profile`, so that rises often equal a limit.
pub fn random_limits(edit rng: random.Rng) -> Limits {
  Limits {
    slope: 50_000 * rng.below(8),
    step: 50 * rng.below(5),
    headroom: 500 * (1 + rng.below(5)),
    scanner_height: 500 * rng.below(8),
  }
}

// Makes uneven ground, with ties, gaps, and stray returns above and below it.
pub fn rough_profile(edit rng: random.Rng) -> List<Sample> {
  var samples = List<Sample>(), range = 0, level = 0
  for _ in 0..rng.below(60) {
    range += 250 * rng.below(if rng.below(6) == 0 { 40 } else { 4 })
    level += 50 * (rng.below(6) - 2)
    stray = if rng.below(8) == 0 { 100 * (rng.below(40) - 5) } else { 0 }
    samples.push(Sample { range, height: level + stray })
  }

  samples
}

// A short run is a meter, and the headroom is only three steps, so that a few returns can bring
// several rules into play at once.
pub const tight_limits = Limits { slope: 100_000, step: 100, headroom: 300, scanner_height: 1000 }

// Makes a few returns on or near a road that keeps to `tight_limits`, at whole short runs and half
// steps.
pub fn small_profile(edit rng: random.Rng) -> List<Sample> {
  var samples = List<Sample>(), range = 0, road = 0
  for _ in 0..rng.below(9) {
    meters = rng.below(if rng.below(2) == 0 { 7 } else { 3 })
    range += 1000 * meters
    road += 100 * (rng.below(2 * meters + 1) - meters)
    stray = if rng.below(2) == 0 { 50 * (rng.below(18) - 4) } else { 0 }
    samples.push(Sample { range, height: road + stray })
  }

  samples.sorted_by(sample => (sample.range, sample.height))
}
