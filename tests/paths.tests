// Asks about paths on a level road, with a few things on it or missing from it.

import roadsplit { Direction, Motion, Point, Settings, Waypoint, split_with_paths }
import ./calls { answer_for, ask, clear_for, clear_path, expect_refusal, unknown_path }
import ./fixtures {
  above_road, ahead, bend, car, driving_at, path, post, road, road_without, through,
}

test "a path on open road is clear to its end, or as far as the road is seen" {
  repeating = through([(3.0, 0.0), (13.0, 0.0), (13.0, 0.0), (43.0, 0.0)])
  reversing = through([(-3.0, 0.0), (-13.0, 0.0)])
  too_far = through([(3.0, 0.0), (80.0, 0.0)])
  paths = [path(ahead), path(repeating), path(bend), path(reversing), path(too_far)]
  expect ask(road(), paths).described()
    == ["clear 40.00", "clear 40.00", "clear 37.00", "clear 10.00", "unknown 56.99"]
}

test "a sign over a path leaves it clear" {
  expect answer_for(road() + [above_road(20.5, 0.0, 3.0)], path(ahead)) == "clear 40.00"
}

test "a low lintel whose edge no beam hits is overhead, until the headroom has the beams' spacing" {
  sweep = road() + [above_road(24.2, 0.0, 2.55), above_road(24.2, 0.0, 2.82)]
  (headroom, obstacles, expected) =
    each((2.5, 0, "clear 40.00"), (2.77, 1, "blocked 21.00, obstacle 21.20"))
  settings = Settings { ..car, headroom }
  seen = ask(sweep, [path(ahead)], settings)
  expect seen.described() == [expected]
  expect seen.counts.obstacle == obstacles and seen.counts.overhead == 2 - obstacles
}

test "with no returns, a path is unknown" { expect answer_for([], path(ahead)) == "unknown 0.00" }

test "a post on a path's edge blocks it, though straight ahead is clear" {
  seen = ask(road() + post(20.5, 1.0), [path(ahead)])
  expect seen.described() == ["blocked 16.97, obstacle 17.50"]
  expect seen.directions[0] == clear_for(60.0)
}

test "a post close beside a path makes it unknown" {
  expect answer_for(road() + post(20.5, 1.1), path(ahead)) == "unknown 16.97"
  expect answer_for(road() + post(20.5, 1.5), path(ahead)) == "clear 40.00"
}

test "a post beyond a bend blocks only the path that goes straight on" {
  expect ask(road() + post(30.5, 0.0), [path(bend), path(ahead)]).described()
    == ["clear 37.00", "blocked 27.00, obstacle 27.50"]
}

test "a bend's outside corner is round" {
  expect answer_for(road() + post(20.6, -0.6), path(bend)) == "blocked 16.98, obstacle 17.00"
  expect answer_for(road() + post(20.8, -0.8), path(bend)) == "unknown 16.98"
}

test "where both legs cover a post, the first counts" {
  expect answer_for(road() + post(19.5, 0.7), path(bend)) == "blocked 15.98, obstacle 16.50"
}

test "a path isn't clear across a direction with no returns, but can be blocked beyond it" {
  sweep = road_without((degrees, _) => degrees == 30)
  expect ask(sweep, [path(ahead), path(bend)]).described() == ["clear 40.00", "unknown 27.75"]
  expect answer_for(sweep + post(20.0, 19.0), path(bend)) == "blocked 27.75, obstacle 36.00"
}

test "each path trusts only its own longest gap" {
  paths = [5.0, 4.999, 3.999].map(longest_gap => path(ahead, longest_gap: longest_gap))
  seen = ask(road_without((_, meters) => 21 <= meters <= 24), paths)
  expect seen.described() == ["clear 40.00", "unknown 16.97", "unknown 0.00"]
  expect seen.directions[0] == clear_for(60.0)
}

test "a hole in one wheel's way blocks a path" {
  sweep = road_without((degrees, meters) => degrees == 2 and 21 <= meters <= 22)
  expect answer_for(sweep + [above_road(22.5, 0.8, -0.5)], path(ahead))
    == "blocked 16.98, obstacle 19.50"
}

test "a path goes by the corrected points" {
  measured = post(22.5, 1.0).map(point => Point { ..point, time: -0.125 })
  expect ask(road() + measured, [path(ahead)], motion: driving_at(16.0)).described()
    == ["blocked 16.97, obstacle 17.50"]
}

test "there needn't be any paths" {
  seen = ask(road() + post(20.5, 1.0), [])
  expect seen.answers.is_empty() and seen.directions[0] == clear_for(60.0)
}

test "the first bad path refuses the sweep, unless that has a problem of its own" {
  too_short = through([(3.0, 0.0), (3.0004, 0.0)])
  too_long = through([(-600.0, 0.0), (600.0, 0.0)])
  sweep = post(20.5, 1.0) + road()
  for bad in [
    path(too_short),
    path(too_long),
    path(ahead, width: 0.0),
    path(ahead, longest_gap: F64.nan()),
  ] {
    expect_refusal(:bad_path(1), sweep, [path(ahead), bad])
    expect_refusal(:bad_path(0), sweep, [bad, bad])
    expect_refusal(:bad_point(sweep.size), sweep + [above_road(0.0, 0.0, 1.8)], [path(ahead), bad])
  }
}

test "there has to be one answer for each path" {
  expect_refusal(:wrong_answer_count, post(20.5, 1.0) + road(), answer_count: each(0, 2))
}

test "with no returns, no path is clear, however large or small" (
  corners: List<(i16, i16)>,
  width: u16,
  wedge_count: u8,
) {
  unit = each(0.001, 0.015)
  waypoints = corners.map(((x, y)) => Waypoint { x: unit * F64(x), y: unit * F64(y) })
  paths = [path(waypoints, unit * F64(width))]
  var points = List<Point>(), directions = List.filled(Int(wedge_count) + 1, Direction {})
  var answers = [clear_path]
  _ = split_with_paths(
    car,
    Motion {},
    edit points,
    edit directions,
    paths,
    edit answers,
  ) catch problem {
    expect problem == :bad_path(0)
  }

  expect answers == [unknown_path]
}
