import ./fixtures { route_of, straight_corners, try_route }
import ./plane { Along }

const bend_corners: List<(F64, F64)> = [(3.0, 0.0), (20.0, 0.0), (20.0, 20.0)]

test "a waypoint that repeats the one before, once rounded, is skipped" {
  expect try_route([(3.0, 0.0), (3.0004, 0.0), (20.0, 0.0), (20.0, -0.0004), (20.0, 20.0)])
    == try_route(bend_corners)
  expect try_route(bend_corners)?.length == some(370_000)
}

test "a path needs two waypoints" {
  expect try_route([]) is none
  expect try_route([(3.0, 0.0)]) is none
  expect try_route([(3.0, 0.0), (3.0004, 0.0)]) is none
  expect try_route([(3.0, 0.0), (3.0006, 0.0)])?.length == some(10)
}

test "a width or a gap is from a millimeter to a kilometer" {
  good = each(0.0006, 1000.0004)
  expect try_route(straight_corners, good, good) is not none

  bad = each(-2.0, 0.0, 0.0004, 1000.0006, 1e300, F64.nan(), F64.infinity())
  expect try_route(straight_corners, width: bad) is none
  expect try_route(straight_corners, longest_gap: bad) is none
}

test "each waypoint is within a kilometer" {
  near = (599.0, -800.0)
  expect try_route([near, (600.0004, -800.0)]) is not none

  bad = each((600.001, -800.0), (1000.0, 0.001), (F64.nan(), 0.0), (0.0, F64.infinity()))
  expect try_route([near, bad]) is none
  expect try_route([bad, near]) is none
}

test "a path is at most a kilometer long" {
  expect try_route([(-500.0, 0.0), (500.0, 0.0)])?.length == some(kilometer)
  expect try_route([(-500.0, 0.0), (500.0, 0.001)]) is none
  expect try_route([(0.0, 0.0), (300.0, 400.0), (0.0, 0.0)])?.length == some(kilometer)
  expect try_route([(0.0, 0.0), (300.0, 400.0), (0.0, -0.001)]) is none
}

test "many short legs add up to their true length" {
  diagonal = List.filled_by(10_001, step => (F64(step) / 1000.0, F64(step) / 1000.0))
  expect try_route(diagonal)?.length == some(141_421)
}

// Returns a place's distance along by each piece that covers it. All three are in ticks.
fn distances_along(corners: [(F64, F64)], x: Int, y: Int) -> List<Along> {
  route_of(corners).pieces.filter_map(piece => piece.distance_along(Place { x: i32(x), y: i32(y) }))
}

test "a leg covers its edges, and its ends are square" {
  side = each(-1, 1)
  expect distances_along(straight_corners, 30_000, side * 10_000) == [0]
  expect distances_along(straight_corners, 205_000, side * 10_000) == [175_000]
  expect distances_along(straight_corners, 430_000, side * 10_000) == [400_000]
  expect distances_along(straight_corners, 205_000, side * 10_002) == []
  expect distances_along(straight_corners, 29_998, 0) == []
  expect distances_along(straight_corners, 430_002, 0) == []
}

test "a very short leg at a slant is no wider than any other" {
  slant = [(0.0, 0.0), (0.001, 0.001)]
  expect distances_along(slant, -7071, 7071) == [0]
  expect distances_along(slant, -7073, 7073) == []
}

test "a bend fills its outside corner, and its inside is covered twice" {
  expect distances_along(bend_corners, 206_000, -8000) == [170_000]
  expect distances_along(bend_corners, 206_002, -8002) == []
  expect distances_along(bend_corners, 195_000, 7000) == [165_000, 177_000]
}

test "turning straight back covers half a circle" {
  back = [(3.0, 0.0), (3.1, 0.0), (3.0, 0.0)]
  expect distances_along(back, 41_000, 0) == [1000]
  expect distances_along(back, 29_000, 0) == []
}
