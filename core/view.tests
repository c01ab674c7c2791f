import ./fixtures { route_of, straight_corners }

// Each wedge is seen for its own number of meters. Returns millimeters along a path that's 2 m
// wide.
fn first_unseen(reaches: [Int], corners: [(F64, F64)]) -> Int? {
  view = View.new(reaches.map(meters => Sight.new([], [], 1000 * meters)))
  view.first_unseen(route_of(corners)).map(ticks => (ticks + 5) / 10)
}

// One of many wedges has a shorter reach than the rest.
fn one_short(wedge_count: Size, short: Size, reach: Int) -> List<Int> {
  List.filled_by(wedge_count, wedge => if wedge == short { reach } else { 60 })
}

test "the sides of a path go out of sight before its middle" {
  reaches = List.filled(each(1, 2, 3, 4, 360), 10)
  expect first_unseen(reaches, straight_corners) == some(6950)
  expect first_unseen(reaches, [(0.0, 3.0), (0.0, -43.0)]) == some(12_950)
  expect first_unseen(reaches, [(3.0, 0.0), (-9.949, 0.0)]) is none
}

test "a path that starts out of sight is unseen at once, though it leads into sight" {
  expect first_unseen(List.filled(each(1, 360), 10), [(10.0, 0.0), (3.0, 0.0)]) == some(0)
}

test "a leg can come from beyond a wedge's reach, and pass out of it again" {
  expect first_unseen(one_short(4, 0, 10), [(-20.0, 5.0), (20.0, 5.0)]) == some(28_000)
}

test "two wedges meet abreast of the scanner" {
  expect first_unseen([60, 0], [(3.0, each(-5.0, 0.0, 5.0)), (-3.0, 0.0)]) is not none
  expect first_unseen([60, 0], [(3.0, 0.0), (-3.0, 0.0)]) == some(3000)
  expect first_unseen([60, 0], [(1.001, -9.0), (1.001, 9.0)]) is none
  expect first_unseen([0, 60], [(-1.001, -9.0), (-1.001, 9.0)]) is none
}

test "a sliver is found, however thin" {
  expect first_unseen(one_short(100_000, 7, 20), straight_corners) == some(17_000)
  expect first_unseen(one_short(100_000, 50_000, 0), [(-5.0, 3.0), (-5.0, -3.0)]) == some(3000)
}

test "a bend can be unseen where neither leg is" {
  corner = [(3.0, 7.0), (7.0, 7.0), (7.0, 3.0)].map(((x, y)) => (x + 0.1, y + 0.1))
  expect first_unseen(List.filled(each(1, 8, 360), 11), corner) == some(4000)
  expect first_unseen(one_short(360, 46, 11), corner) == some(4000)
  expect first_unseen(one_short(360, 49, 11), corner) is none
}
