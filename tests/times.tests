// Splits sweeps whose times are near 0, and refuses the rest.

import roadsplit { Motion }
import ./body { ask, expect_refusal }
import ./fixtures { at, car, car_with_body, driving_at }

test "a time can be exactly a second from 0" {
  (motion, time) = (each(Motion {}, driving_at(20.0)), each(F32(1.0), -1.0))
  first = at(10.0, 0.0, -1.8)
  expect ask(car, [first, at(30.0, 0.0, -1.8, time)], motion).counts.ground == 2
  expect ask(car_with_body, [first, at(2.4, 0.0, -0.8, time)], motion).counts.own == 1
}

test "a time that's farther is refused, even if the car is parked or the return is its own" {
  (motion, time) = (each(Motion {}, driving_at(20.0)), each(F32(1.001), -1.001, 100.0, 1.0000001))
  first = at(10.0, 0.0, -1.8)
  expect_refusal(:bad_point(1), car, [first, at(30.0, 0.0, -1.8, time)], motion)
  expect_refusal(:bad_point(1), car_with_body, [first, at(2.4, 0.0, -0.8, time)], motion)
}

test "the first bad point is named, whether or not it's bad for its time" {
  late = at(30.0, 0.0, -1.8, time: 100.0)
  other = each(at(0.0, 0.0, 0.0), at(2e6, 0.0, 0.0), at(F32.nan(), 0.0, 0.0))
  expect_refusal(:bad_point(0), car_with_body, each([late, other], [other, late]))
}
