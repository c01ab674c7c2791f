import random
import ./fixtures { random_limits, road_limits, rough_profile, small_profile, tight_limits }
import ./model { classify_by_search }

fn spot_of(x: F32, y: F32, z: F32, wedge_count: Size = 4) -> Spot? {
  locate(Point { x, y, z, time: 0.0, id: 0 }, 1.8, wedge_count)
}

fn wedge_of(x: F32, y: F32, wedge_count: Size) -> Size? { spot_of(x, y, -1.0, wedge_count)?.wedge }

test wedge_of {
  5.0, 4.9, 4   => some(0)
  5.0, -4.9, 4  => some(0)
  5.0, 5.1, 4   => some(1)
  -5.0, 0.0, 4  => some(2)
  -5.0, -0.0, 4 => some(2)
  5.0, -5.1, 4  => some(3)
  -5.0, 0.0, 1  => some(0)
  -5.0, -0.0, 1 => some(0)
  0.0, 0.0, 4   => some(0)
}

test "range is horizontal, and height is from the road" {
  expect spot_of(3.0, -4.0, -1.5)?.sample == Sample { range: 5000, height: 300 }
}

test "a point that isn't finite or is absurdly far has no place" {
  bad = each(F32.nan(), F32.infinity(), F32(-1_000_002))
  expect spot_of(bad, 0.0, 0.0) is none
  expect spot_of(0.0, bad, 0.0) is none
  expect spot_of(0.0, 0.0, bad) is none
}

test "an obstacle blocks only its own wedge" {
  found = survey(
    [
      Spot { wedge: 0, sample: Sample { range: 6000, height: 1000 } },
      Spot { wedge: 2, sample: Sample { range: 9000, height: 1000 } },
      Spot { wedge: 0, sample: Sample { range: 5000, height: 0 } },
    ],
    3,
    road_limits,
  )

  expect found.classes == [:obstacle, :ground, :ground]
  expect found.clearances.map(clearance => clearance.verdict()) == [:blocked, :unknown, :clear]
}

test "the order that the scanner fires in makes no difference" (seed: u64) {
  var rng = random.new(seed), spots = List<Spot>()
  limits = random_limits(edit rng)
  for wedge in 0..3 {
    for sample in rough_profile(edit rng) { spots.push(Spot { wedge, sample }) }
  }

  var order = List.filled_by(spots.size, index => index)
  rng.shuffle(edit order)

  found = survey(spots, 3, limits)
  shuffled = survey(order.map(index => spots[index]), 3, limits)
  expect shuffled.classes == order.map(index => found.classes[index])
  expect shuffled.clearances == found.clearances
}

fn expect_agreement(returns: [Sample], limits: Limits) {
  found = survey(returns.map(sample => Spot { wedge: 0, sample }), 1, limits)
  expect found.classes == classify_by_search(returns, limits)
}

test "a few returns get the only classes that the notes allow" (seed: u64) {
  var rng = random.new(seed)
  for _ in 0..20 {
    var returns = small_profile(edit rng)
    rng.shuffle(edit returns)
    expect_agreement(returns, tight_limits)
    expect_agreement(returns, random_limits(edit rng))
  }
}

test "so they do at the extremes of every range" (returns: [Sample; 5], limits: Limits) {
  expect_agreement(returns, limits)
}

test "what passes over a wedge changes nothing under it" (seed: u64) {
  var rng = random.new(seed)
  for _ in 0..20 {
    expect_gantries_are_ignored(small_profile(edit rng), tight_limits)
  }

  expect_gantries_are_ignored(rough_profile(edit rng), random_limits(edit rng))
}

// Puts a gantry just before each return in turn, with room under it for them all.
fn expect_gantries_are_ignored(returns: [Sample], limits: Limits) {
  spots = returns.map(sample => Spot { wedge: 0, sample })
  open = survey(spots, 1, limits)
  highest = returns.map(sample => sample.height).max() else return
  for sample in returns {
    for spare_room in [1, 1_000_000] {
      gantry = Sample {
        range: max(sample.range - 1, 0),
        height: highest + limits.headroom + spare_room,
      }

      covered = survey(spots + [Spot { wedge: 0, sample: gantry }], 1, limits)

      // A millimeter to spare isn't enough where the road may be higher than the returns.
      if spare_room == 1 and covered.classes[spots.size] != :overhead { continue }
      expect covered.classes == open.classes + [Class.overhead]
      expect covered.clearances == open.clearances
    }
  }
}
