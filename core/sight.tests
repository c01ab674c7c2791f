import ./profile { Sample }

fn reach_of(returns: [(Int, Class)], clear_distance: Length, longest_gap: Length) -> Length {
  members = List.filled_by(returns.size, index => {
    Member { sample: Sample { range: returns[index].0, height: 0 }, index }
  })

  Sight.new(members, returns.map(((_, class)) => class), clear_distance).reach(longest_gap)
}

test "nothing is seen beyond the start of the first gap that's too long" {
  road = [4000, 5000, 10_000, 11_000, 18_000].map(range => (range, Class.ground))
  (longest_gap, reach) = each((7000, 18_000), (6999, 11_000), (4999, 5000), (4000, 5000), (3999, 0))
  expect reach_of(road, 18_000, longest_gap) == reach
}

test "only ground closes a gap" {
  returns: List<(Int, Class)> = [(1000, :ground), (2000, :overhead), (3000, :ground)]
  expect reach_of(returns, 3000, 1999) == 1000
}

test "ground beyond the clear distance isn't seen" {
  returns: List<(Int, Class)> = [(10, :ground), (20, :obstacle), (30, :ground), (90, :ground)]
  expect reach_of(returns, 10, each(20, 60)) == 10
}

test "the reach is that of a walk from one ground return to the next" (
  drawn: List<(u8, Class)>,
  cutoff: u8,
  longest_gap: u8,
) {
  returns = drawn.map(((range, class)) => (Int(range), class)).sorted_by(((range, _)) => range)
  var walked = 0
  for (range, class) in returns {
    if class is :ground and range <= walked + longest_gap { walked = range }
  }

  // A clear distance is 0 or the range of a ground return.
  last_clear = returns.last_where(((range, class)) => class is :ground and range <= cutoff)
  clear_distance = last_clear.map(((range, _)) => range) else 0
  expect reach_of(returns, clear_distance, longest_gap) == min(walked, clear_distance)
}
