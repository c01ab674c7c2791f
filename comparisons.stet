// What's needed to prove how two calls compare. A claim can't make a call that edits its arguments,
// so these make the calls on copies. No caller ever runs them.

part of roadsplit

// What `split` leaves and returns, for a claim to compare with.
fn split_copy(
  settings: Settings,
  motion: Motion,
  sweep: [Point],
  before: [Direction],
) -> (List<Point>, List<Direction>, Counts) fails Problem {
  var points = copy sweep, directions = copy before
  counts = split(settings, motion, edit points, edit directions)
  (points, directions, counts)
}

// All that `split_with_paths` leaves and returns.
data Outcome {
  counts: Counts,
  points: List<Point>,
  directions: List<Direction>,
  answers: List<PathAnswer>,
}

fn outcome_of(
  settings: Settings,
  motion: Motion,
  sweep: [Point],
  wedge_count: Size,
  paths: [Path],
) -> Outcome fails Problem {
  var points = copy sweep, directions = List.filled(wedge_count, Direction {})
  var answers = List.filled(paths.size, PathAnswer {})
  counts = split_with_paths(settings, motion, edit points, edit directions, paths, edit answers)
  Outcome { counts, points, directions, answers }
}

// **The car's own returns change no other point, and no direction or path.**
pub proof fn own_returns_change_nothing(
  settings: Settings,
  motion: Motion,
  sweep: [Point],
  others: [Point],
  wedge_count: Size,
  paths: [Path],
) {
  require identical(others, others_among(sweep, settings))

  spec bodiless = Settings { ..settings, body: none }

  claim if outcome_of(settings, motion, sweep, wedge_count, paths) returns seen
      and outcome_of(bodiless, motion, others, wedge_count, paths) returns without {
    seen.counts == Counts { ..without.counts, own: seen.counts.own }
      and identical(seen.points.first_items(others.size), without.points)
      and identical(seen.directions, without.directions)
      and identical(seen.answers, without.answers)
  }

  prove identical(others_among(others, bodiless), others)
  prove if examine(settings, motion, sweep, wedge_count) returns divided
      and examine(bodiless, motion, others, wedge_count) returns alone {
    identical(divided.sweep.others, alone.sweep.others)
      and divided.sweep.spots == alone.sweep.spots
      and identical(divided.found, alone.found)
  }
}
