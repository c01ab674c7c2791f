// Finds the first obstacle on a path, without trying every obstacle against every piece.

import ./pieces { Piece, earlier, is_no_later }
import ./plane { Bounds, Coordinate, Place, horizon, place_of }
import ./point { Point }

// Clusters and districts are runs of this many places.
const cluster_size = 32
const district_size = 64 * cluster_size

// A sweep's obstacles, in an order that keeps neighbors together, with a box around each run.
pub type Obstacles {
  pub readonly places: List<Place>,
  clusters: List<Bounds>,
  districts: List<Bounds>,
}
  claim are_bounded(@places, @clusters, cluster_size)
  claim are_bounded(@places, @districts, district_size)

spec fn are_bounded(places: [Place], boxes: [Bounds], size: Int) -> Bool {
  size > 0
    and every at, place in places { at / size < boxes.size and boxes[at / size].holds(place) }
}

pub fn Obstacles.new(points: [Point]) -> Obstacles {
  claim every point in points {
    if place_of(point) is some(place) { result.places.has(place) }
  }

  var places = points.filter_map(place_of)
  places.sort_by_int(place => z_order(place))
  clusters = bound_runs(places, cluster_size)
  districts = bound_runs(places, district_size)
  Obstacles { places, clusters, districts }
}

// Returns the least distance along of any obstacle that a piece covers.
pub fn Obstacles.first_on(self, pieces: [Piece]) -> Size? {
  claim every piece in pieces {
    every place in @places { is_no_later(result, piece.distance_along(place)) }
  }

  var first: Size? = none
  for piece in pieces {
    if first is some(distance) and distance <= piece.start { continue }
    first = earlier(first, @first_on_piece(piece))
  }

  first
}

fn Obstacles.first_on_piece(self, piece: Piece) -> Size? {
  claim every place in @places { is_no_later(result, piece.distance_along(place)) }

  var first: Size? = none, at = 0
  while at < @places.size {
    invariant at >= 0 and every done, place in @places {
      if done < at { is_no_later(first, piece.distance_along(place)) }
    }

    if at % district_size == 0 and not piece.may_cover(@districts[at / district_size]) {
      at += district_size
    } else if at % cluster_size == 0 and not piece.may_cover(@clusters[at / cluster_size]) {
      at += cluster_size
    } else {
      first = earlier(first, piece.distance_along(@places[at]))
      at += 1
    }
  }

  first
}

fn bound_runs(places: [Place], size: Size) -> List<Bounds> {
  require size > 0
  claim are_bounded(places, result, size)

  List.filled_by(places.size.ceil_div(size), run => {
    Bounds.around(places[run * size..].first_items(size))
  })
}

// Interleaves the bits of a place's column and row, in a grid of 20 cm. Only speed depends on it.
fn z_order(place: Place) -> Int { spread(place.x) * 2 + spread(place.y) }

fn spread(coordinate: Coordinate) -> Int {
  var bits = u32((coordinate + horizon) >> 11)
  bits = (bits | (bits << 8)) & 0x00ff_00ff
  bits = (bits | (bits << 4)) & 0x0f0f_0f0f
  bits = (bits | (bits << 2)) & 0x3333_3333
  (bits | (bits << 1)) & 0x5555_5555
}
