import random
import ./fixtures { random_limits }

fn first_by_pairs(footings: [Footing], tolerance: Tolerance) -> Along? {
  steep = footings.filter(far => footings.any(near => {
    rise = (far.height - near.height).abs()
    run = far.along - near.along + tolerance.width + leeway
    near.along <= far.along
      and rise > tolerance.limits.step
      and rise * 10_000_000 > tolerance.limits.slope * run
  }))

  steep.map(footing => footing.along).min()
}

test "one pass finds what trying every pair does" (seed: u64) {
  var rng = random.new(seed)
  for _ in 0..20 {
    // These are round numbers, so that distances often tie and rises often equal a limit.
    tolerance = Tolerance {
      limits: random_limits(edit rng),
      width: 2500 * (1 + rng.below(8)) - leeway,
    }

    var footings = List<Footing>(), along = 0, height = 0
    for _ in 0..rng.below(30) {
      along += 2500 * rng.below(3)
      height += 25 * (rng.below(7) - 3)
      footings.push(Footing { along, height })
    }

    rng.shuffle(edit footings)
    expect first_too_steep(footings, tolerance) == first_by_pairs(footings, tolerance)
  }
}

test "so it does at the extremes of every range" (footings: List<Footing>, tolerance: Tolerance) {
  expect first_too_steep(footings, tolerance) == first_by_pairs(footings, tolerance)
}
