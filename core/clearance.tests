import random
import ./fixtures {
  profile_of, random_limits, road_limits, rough_profile, small_profile, tight_limits,
}

// Measures a wedge that has a return at each meter.
fn measured(classes: [Class]) -> (Verdict, Length?, Length?) {
  samples = List.filled_by(classes.size, at => Sample { range: 1000 * (at + 1), height: 0 })
  clearance = measure(samples, classes, road_limits)
  (clearance.verdict(), clearance.ground_end, clearance.obstacle)
}

test "a wedge with no returns is unknown" { expect measured([]) == (:unknown, none, none) }

test "so is one with only overhead returns" {
  expect measured([:overhead]) == (:unknown, none, none)
}

test "it's clear as far as ground was seen, even under a bridge" {
  expect measured([:ground, :overhead, :ground, :overhead]) == (:clear, some(3000), none)
}

test "ground behind an obstacle doesn't count" {
  expect measured([:ground, :obstacle, :ground, :obstacle]) == (:blocked, some(1000), some(2000))
}

test "nothing is clear before an obstacle if no ground was seen there" {
  expect measured([:obstacle, :ground]) == (:blocked, none, some(1000))
}

test "it's clear up to the foot of a wall, but not to the far wall of a trench" {
  classes: [Class; 3] = [:ground, :ground, :obstacle]
  wall = profile_of([(8000, 0), (11_000, 0), (11_010, 300)])
  trench = profile_of([(8000, 0), (11_000, -300), (11_010, 0)])
  expect measure(wall, classes, road_limits).ground_end == 11_000
  expect measure(trench, classes, road_limits).ground_end == 8000
}

test "a trench is noticed even if noise puts its deepest return last" {
  trench = profile_of([(8000, 0), (11_000, -130), (11_010, 0), (11_020, -250)])
  expect measure(trench, [:ground, :ground, :obstacle, :ground], road_limits).ground_end == 8000
}

test "a hole is more than a step deep, and within a short run of the obstacle" {
  (range, depth, clear) = each((12_000, 151, 8000), (12_000, 150, 10_000), (12_001, 151, 10_000))
  samples = profile_of([(8000, 0), (10_000, 0), (11_000, 500), (range, -depth)])
  expect measure(samples, [:ground, :ground, :obstacle, :obstacle], road_limits).ground_end == clear
}

// A slow version that drives out to the first obstacle, and backs away from it if there's a hole.
fn measure_plainly(samples: [Sample], classes: [Class], limits: Limits) -> Clearance {
  var driven = List<Sample>()
  for at, sample in samples {
    if classes[at] == :ground { driven.push(sample) }
    if classes[at] != :obstacle { continue }

    beside = samples.filter(each => {
      limits.slope * (each.range - sample.range).abs() <= limits.step * 1_000_000
    })

    backed_off = driven.filter(each => not beside.has(each))
    level = backed_off.last()?.height else 0
    if beside.any(each => each.height < level - limits.step) { driven = backed_off }
    return Clearance { ground_end: driven.last()?.range, obstacle: sample.range }
  }

  Clearance { ground_end: driven.last()?.range, obstacle: none }
}

fn expect_agreement(samples: [Sample], limits: Limits, edit rng: random.Rng) {
  classes = samples.map(_ => if rng.below(2) == 0 { Class.ground } else { Class.all[rng.below(3)] })
  expect measure(samples, classes, limits) == measure_plainly(samples, classes, limits)
}

test "it agrees with the plain version, whatever the classes are" (
  seed: u64,
  extreme: List<Sample>,
  limits: Limits,
) {
  var rng = random.new(seed)
  expect_agreement(extreme.sorted_by(sample => sample.range), limits, edit rng)
  for _ in 0..20 {
    expect_agreement(small_profile(edit rng), tight_limits, edit rng)
    expect_agreement(rough_profile(edit rng), random_limits(edit rng), edit rng)
  }
}
