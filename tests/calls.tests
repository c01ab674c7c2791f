// Makes the two calls for a test, and checks what has to hold of any call.

import roadsplit {
  Counts, Direction, Motion, Path, PathAnswer, Point, Problem, Settings, split, split_with_paths,
}
import ./fixtures { ahead, car, path }

pub data Outcome {
  counts: Counts,
  points: List<Point>,
  directions: List<Direction>,
  answers: List<PathAnswer>,
}

// Makes both calls on copies of the sweep. They have to agree on all but the answers.
pub fn ask(
  sweep: [Point],
  paths: [Path] = [],
  settings: Settings = car,
  motion: Motion = Motion {},
  wedge_count: Size = 360,
) -> Outcome {
  var points = copy sweep, directions = List.filled(wedge_count, unknown)
  var answers = List.filled(paths.size, unknown_path)
  counts = split_with_paths(settings, motion, edit points, edit directions, paths, edit answers)

  var plain_points = copy sweep, plain_directions = List.filled(wedge_count, unknown)
  expect counts == split(settings, motion, edit plain_points, edit plain_directions)
  expect points == plain_points and directions == plain_directions
  Outcome { counts, points, directions, answers }
}

// Each call has to name the problem, leave the points alone, and overwrite the clear directions and
// answers that an earlier call left. But `split` has to accept a sweep if only its paths are wrong.
pub fn expect_refusal(
  problem: Problem,
  sweep: [Point],
  paths: [Path] = [path(ahead)],
  settings: Settings = car,
  motion: Motion = Motion {},
  wedge_count: Size = 360,
  answer_count: Size? = none,
) {
  var points = copy sweep, directions = List.filled(wedge_count, clear_for(60.0))
  var answers = List.filled(answer_count else paths.size, clear_path)
  expect split_with_paths(
    settings,
    motion,
    edit points,
    edit directions,
    paths,
    edit answers,
  ) fails problem
  expect bits_of(points) == bits_of(sweep) and directions.all(direction => direction == unknown)
  expect answers.all(answer => answer == unknown_path)

  directions.fill(clear_for(60.0))
  if problem is :wrong_answer_count | :bad_path(_) {
    expect split(settings, motion, edit points, edit directions) succeeds
  } else {
    expect split(settings, motion, edit points, edit directions) fails problem
    expect bits_of(points) == bits_of(sweep) and directions.all(direction => direction == unknown)
  }
}

// A refused point may have a NaN, which isn't equal to itself.
fn bits_of(points: [Point]) -> List<[u32; 5]> {
  points.map(point => [point.x.bits(), point.y.bits(), point.z.bits(), point.time.bits(), point.id])
}

pub const unknown = Direction { verdict: :unknown, clear_distance: 0.0, obstacle_distance: none }

pub fn clear_for(clear_distance: F32) -> Direction { Direction { verdict: :clear, clear_distance } }

pub fn blocked(clear_distance: F32, obstacle_distance: F32) -> Direction {
  Direction { verdict: :blocked, clear_distance, obstacle_distance }
}

pub const unknown_path = PathAnswer {
  verdict: :unknown,
  clear_distance: 0.0,
  obstacle_distance: none,
}

pub const clear_path = PathAnswer { verdict: :clear, clear_distance: 40.0 }

// Each path's answer, to the centimeter, as in "blocked 16.97, obstacle 17.50".
pub fn Outcome.described(self) -> List<Text> { @answers.map(describe) }

fn describe(given: PathAnswer) -> Text {
  obstacle = given.obstacle_distance.map(meters => ", obstacle {F64(meters).to_fixed(2)}") else ""
  "{given.verdict.name} {F64(given.clear_distance).to_fixed(2)}{obstacle}"
}

// Describes the answer for one path, from a parked `car`.
pub fn answer_for(sweep: [Point], asked: Path) -> Text { ask(sweep, [asked]).described()[0] }
