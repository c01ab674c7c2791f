// The reasons for refusing a sweep. Callers log their numbers, so a new one goes last.

pub type Problem =
  // There has to be at least one direction.
  | no_directions
  // The scanner's position has to be finite, and above the road by at most 1,000 km.
  | bad_scanner
  // The slope limit has to be from 0 to 1,000, once it's rounded to the millionth.
  | bad_slope_limit
  // The step allowance has to be from 0 to 1,000 km, once it's rounded to the millimeter.
  | bad_step_allowance
  // The headroom has to be more than the step allowance, and at most 1,000 km, once both are
  // rounded to the millimeter.
  | bad_headroom
  // The motion has to be finite.
  | bad_motion
  // The index of the first point that isn't finite, is at (0, 0, 0), has a time more than 1 s from
  // 0, or is over 1,000 km away once it's corrected.
  | bad_point(Size)
  // There has to be one answer for each path.
  | wrong_answer_count
  // The index of the first bad path. Its numbers have to be finite. Once they're rounded, it needs
  // two waypoints, and a width and a gap above 0. Those two, its length and each waypoint's
  // distance from the scanner have to be at most 1 km.
  | bad_path(Size)
  // The body's numbers have to be finite. Once they're rounded, each has to be within 30 m of 0,
  // and each lowest below its highest. This is checked after the motion, and before the points.
  | bad_body
