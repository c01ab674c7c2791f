// Checks which problem a refusal names, when there are several.

import roadsplit { Body, Problem, Settings, Vector }
import ./calls { ask, expect_refusal }
import ./fixtures { above_road, ahead, car, driving_at, path }

const in_order: List<Problem> = [
  :no_directions,
  :bad_scanner,
  :bad_slope_limit,
  :bad_step_allowance,
  :bad_headroom,
  :bad_motion,
  :bad_body,
  :bad_point(0),
  :wrong_answer_count,
  :bad_path(0),
]

test "ten problems are named in order, as each before is put right" {
  left = in_order[each(0..in_order.size)..]
  no_size = Body { lowest: Vector {}, highest: Vector {} }
  settings = Settings {
    scanner: if left.has(:bad_scanner) { Vector { ..car.scanner, z: 2e6 } } else { car.scanner },
    slope_limit: if left.has(:bad_slope_limit) { -1.0 } else { car.slope_limit },
    step_allowance: if left.has(:bad_step_allowance) { -1.0 } else { car.step_allowance },
    headroom: if left.has(:bad_headroom) { 0.0 } else { car.headroom },
    body: if left.has(:bad_body) { some(no_size) } else { none },
  }

  expect_refusal(
    left[0],
    [above_road(10.0, 0.0, 0.0, time: if left.has(:bad_point(0)) { 2.0 } else { 0.0 })],
    [path(ahead, width: 0.0)],
    settings,
    driving_at(if left.has(:bad_motion) { F64.nan() } else { 0.0 }),
    wedge_count: if left.has(:no_directions) { 0 } else { 360 },
    answer_count: if left.has(:wrong_answer_count) { 2 } else { 1 },
  )
}

test "with all ten put right, the sweep is accepted" {
  expect ask([above_road(10.0, 0.0, 0.0)], [path(ahead)]).counts.ground == 1
}
