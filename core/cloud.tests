import random
import ./fixtures { random_in_square, route_of, straight_corners }
import ./route { Route }

fn point_at(x: F64, y: F64) -> Point { Point { x: F32(x), y: F32(y), z: -1.0, time: 0.0, id: 0 } }

fn first_of(points: [Point], route: Route) -> Along? {
  marks = marks_of(points, 1.8, route.bounds())
  Cloud.new(marks).first_on(route.pieces)
}

test "the first obstacle that's covered is found" {
  points = [point_at(5.0, 1.1), point_at(8.0, 0.0), point_at(7.0, 0.0), point_at(9e5, 0.0)]
  expect first_of(points, route_of(straight_corners)) == some(40_000)
  expect first_of(points, route_of([(3.0, 0.0), (6.5, 0.0)])) is none
}

test "an obstacle is found as far out as a path can reach" {
  route = route_of([(-900.0, 0.0), (-1000.0, 0.0), (-900.0, 0.0)], 1000.0)
  expect first_of([point_at(-1500.0, 0.0)], route) == some(1_000_000)
}

test "the search finds what trying every obstacle on every piece does" (seed: u64) {
  var rng = random.new(seed)
  size = F64(1 + rng.below(100))
  points = List.filled_by(rng.below(3 * district_size), _ => {
    (x, y) = random_in_square(size, edit rng)
    point_at(x, y)
  })

  corners = List.filled_by(4, _ => random_in_square(size, edit rng))
  route = route_of(corners, 0.001 + size * rng.float().powi(12))
  marks = marks_of(points, 1.8, route.bounds())
  (pieces, obstacles) = (route.pieces, Cloud.new(marks))
  places = points.filter_map(place_of)
  for from in 0..pieces.size {
    distances =
      pieces[from..].flat_map(piece => { places.filter_map(place => piece.distance_along(place)) })

    expect obstacles.first_on(pieces[from..]) == distances.min()
  }
}
