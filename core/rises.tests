import random
import ./fixtures { profile_of, random_limits, road_limits, rough_profile }

fn raised_in(pairs: [(Int, Int)]) -> List<Bool> { find_raised(profile_of(pairs), road_limits) }

test "a wall can't be climbed in small steps" {
  expect raised_in([(5000, 0), (5001, 100), (5002, 200), (5003, 300)]) == [false, false, true, true]
}

test "nor can a ramp that's only just too steep" {
  expect raised_in([(5000, 0), (5900, 136), (6800, 272)]) == [false, false, true]
  expect raised_in([(5000, 0), (5900, 135), (6800, 270)]) == [false, false, false]
}

test "the top of a face is raised even if it's nearer than the foot" {
  expect raised_in([(4980, 900), (5000, 0)]) == [true, false]
}

test "a road on an embankment isn't raised by the field below it" {
  expect raised_in([(5000, 0), (16_000, -3000)]) == [false, false]
}

fn is_raised_plainly(top: Sample, samples: [Sample], limits: Limits) -> Bool {
  samples.any(foot => {
    rise = top.height - foot.height
    allowed = limits.slope * (top.range - foot.range).abs()
    counts = foot.range <= top.range or allowed <= limits.step * 1_000_000
    counts and rise > limits.step and rise * 1_000_000 > allowed
  })
}

test "it agrees with comparing every pair" (seed: u64) {
  var rng = random.new(seed)
  limits = random_limits(edit rng)
  samples = rough_profile(edit rng)
  expect find_raised(samples, limits) == samples.map(top => is_raised_plainly(top, samples, limits))
}
