import random
import ./cloud { district_size, marks_of }
import ./fixtures { random_in_square, random_limits, route_of }
import ./plane { place_of }
import ./point { Point }
import ./units { to_millimeters }

// A hillside that's near the slope limit, with a few stray returns.
fn random_hillside(size: F64, limits: Limits, edit rng: random.Rng) -> List<Point> {
  grade = F64(limits.slope) / 1e6 * 1.3 * rng.float()
  (bearing, count) = (7.0 * rng.float(), 1 + rng.below(3 * district_size))
  List.filled_by(count, _ => {
    (x, y) = random_in_square(size, edit rng)
    stray = if rng.below(count) < 5 { 0.6 * (rng.float() - 0.5) } else { 0.0 }
    z = grade * (x * bearing.cos() + y * bearing.sin()) + stray
    Point { x: F32(x), y: F32(y), z: F32(z), time: 0.0, id: 0 }
  })
}

test "the search finds what trying every return on every piece does" (seed: u64) {
  var rng = random.new(seed)
  (size, limits) = (F64(2 + rng.below(12)), random_limits(edit rng))
  points = random_hillside(size, limits, edit rng)
  corners = List.filled_by(each(2, 5, 40), _ => random_in_square(size, edit rng))
  laid = route_of(corners, 0.001 + 4.0 * rng.float())
  footings = points.filter_map(point => {
    place = try place_of(point)
    along = try laid.pieces.filter_map(piece => piece.distance_along(place)).min()
    Footing { along, height: try to_millimeters(point.z) }
  })

  marks = marks_of(points, 0.0, laid.bounds())
  expect first_steep_ground(Cloud.new(marks), laid, limits)
    == first_too_steep(footings, Tolerance { limits, width: laid.width })
}
