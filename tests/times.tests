// Splits sweeps whose times are near 0, and refuses the rest.

import roadsplit { Motion, Point }
import ./calls { ask, expect_refusal }
import ./fixtures { ahead, at, car, car_with_body, driving_at, path }

const first = at(10.0, 0.0, -1.8)

fn ending_on_road(time: F32) -> List<Point> { [first, at(30.0, 0.0, -1.8, time)] }

fn ending_on_hood(time: F32) -> List<Point> { [first, at(2.4, 0.0, -0.8, time)] }

test "a time can be exactly a second from 0" {
  (motion, time) = (each(Motion {}, driving_at(20.0)), each(F32(1.0), -1.0))
  expect ask(ending_on_road(time), [path(ahead)], car, motion).counts.ground == 2
  expect ask(ending_on_hood(time), [path(ahead)], car_with_body, motion).counts.own == 1
}

test "a time that's farther is refused, even if the car is parked or the return is its own" {
  (motion, time) = (each(Motion {}, driving_at(20.0)), each(F32(1.001), -1.001, 100.0, 1.0000001))
  expect_refusal(:bad_point(1), ending_on_road(time), [path(ahead)], car, motion)
  expect_refusal(:bad_point(1), ending_on_hood(time), [path(ahead)], car_with_body, motion)
}

test "the first bad point is named, whether or not it's bad for its time" {
  late = at(30.0, 0.0, -1.8, time: 100.0)
  other = each(at(0.0, 0.0, 0.0), at(2e6, 0.0, 0.0), at(F32.nan(), 0.0, 0.0))
  expect_refusal(:bad_point(0), each([late, other], [other, late]), settings: car_with_body)
}
