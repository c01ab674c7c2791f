import ./fixtures { road_limits }

test "a rise has to break both limits to be too steep" {
  expect not road_limits.is_too_steep(150, 0)
  expect road_limits.is_too_steep(151, 0)
  expect not road_limits.is_too_steep(1500, 10_000)
  expect road_limits.is_too_steep(1501, 10_000)
}

test "a run is short while the slope limit allows no more than the step does" {
  expect road_limits.is_short(1000)
  expect not road_limits.is_short(1001)
}
