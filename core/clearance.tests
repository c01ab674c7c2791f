import ./fixtures { profile_of, road_limits }

// Measures a wedge that has a return at each meter.
fn measured(classes: [Class]) -> (Verdict, Length?, Length?) {
  samples = List.filled_by(classes.size, at => Sample { range: 1000 * (at + 1), height: 0 })
  clearance = measure(samples, classes, road_limits)
  (clearance.verdict(), clearance.ground_end, clearance.obstacle)
}

test "a wedge with no returns is unknown" { expect measured([]) == (:unknown, none, none) }

test "so is one with only overhead returns" {
  expect measured([:overhead]) == (:unknown, none, none)
}

test "it's clear as far as ground was seen, even under a bridge" {
  expect measured([:ground, :overhead, :ground, :overhead]) == (:clear, some(3000), none)
}

test "ground behind an obstacle doesn't count" {
  expect measured([:ground, :obstacle, :ground, :obstacle]) == (:blocked, some(1000), some(2000))
}

test "nothing is clear before an obstacle if no ground was seen there" {
  expect measured([:obstacle, :ground]) == (:blocked, none, some(1000))
}

test "it's clear up to the foot of a wall, but not to the far wall of a trench" {
  classes: [Class; 3] = [:ground, :ground, :obstacle]
  wall = profile_of([(8000, 0), (11_000, 0), (11_010, 300)])
  trench = profile_of([(8000, 0), (11_000, -300), (11_010, 0)])
  expect measure(wall, classes, road_limits).ground_end == 11_000
  expect measure(trench, classes, road_limits).ground_end == 8000
}

test "a trench is noticed even if noise puts its deepest return last" {
  trench = profile_of([(8000, 0), (11_000, -130), (11_010, 0), (11_020, -250)])
  expect measure(trench, [:ground, :ground, :obstacle, :ground], road_limits).ground_end == 8000
}
