// Measures a wedge that has a return at each meter.
fn measured(classes: [Class]) -> (Verdict, Length?, Length?) {
  samples = List.filled_by(classes.size, at => Sample { range: 1000 * (at + 1), height: 0 })
  clearance = measure(samples, classes)
  (clearance.verdict(), clearance.ground_end, clearance.obstacle)
}

test "a wedge with no returns is unknown" { expect measured([]) == (:unknown, none, none) }

test "so is one with only overhead returns" {
  expect measured([:overhead]) == (:unknown, none, none)
}

test "it's clear as far as ground was seen, even under a bridge" {
  expect measured([:ground, :overhead, :ground, :overhead]) == (:clear, some(3000), none)
}

test "ground behind an obstacle doesn't count" {
  expect measured([:ground, :obstacle, :ground, :obstacle]) == (:blocked, some(1000), some(2000))
}

test "nothing is clear before an obstacle if no ground was seen there" {
  expect measured([:obstacle, :ground]) == (:blocked, none, some(1000))
}
