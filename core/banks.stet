// Finds the first ground that's too steep for a route, without looking at most of its returns.

import ./cloud { Cloud, Mark, Volume, cluster_size, district_size }
import ./pieces { Piece, least_along }
import ./plane { Along, Bounds }
import ./profile { Limits }
import ./relief { Outline, Relief }
import ./route { Route }
import ./steepness { Footing, Tolerance, first_too_steep }

pub fn first_steep_ground(ground: Cloud, laid: Route, limits: Limits) -> Along? {
  tolerance = Tolerance { limits, width: laid.width }
  across = tolerance.rise_over(laid.width)
  if ground.heights().depth() <= max(across, limits.step) { return none }

  // The relief takes a flat patch as a whole, and two of them still leave it some room.
  var footings = List<Footing>()
  flat = gather(ground, laid.pieces, across / 3, edit footings)
  side = Relief.new(outlines_of(flat, footings), laid.length, tolerance)
  for patch in flat {
    if not patch.is_cleared_by(side) { patch.add_to(edit footings) }
  }

  footings.retain(footing => not side.clears(footing))
  first_too_steep(footings, tolerance)
}

// A cluster, and the pieces that may cover any of it.
data Patch { marks: [Mark], volume: Volume, pieces: List<Piece> }

// Returns the patches whose heights are within `depth` of each other, and adds the footings of the
// rest.
fn gather(ground: Cloud, pieces: [Piece], depth: Int, edit footings: List<Footing>) -> List<Patch> {
  var flat = List<Patch>(), in_district = List<Piece>()
  for cluster, volume in ground.clusters {
    at = cluster * cluster_size
    if at % district_size == 0 {
      in_district = pieces_by(ground.districts[at / district_size].bounds, pieces)
    }

    nearby = pieces_by(volume.bounds, in_district)
    if nearby.is_empty() { continue }
    patch = Patch { marks: ground.marks[at..].first_items(cluster_size), volume, pieces: nearby }

    // One with very many pieces isn't kept, since that would copy a long path for every cluster.
    if volume.heights.depth() <= depth and patch.pieces.size <= cluster_size {
      flat.push(patch)
    } else {
      patch.add_to(edit footings)
    }
  }

  flat
}

fn pieces_by(bounds: Bounds, pieces: [Piece]) -> List<Piece> {
  pieces.filter(piece => piece.may_cover(bounds))
}

fn outlines_of(patches: [Patch], footings: [Footing]) -> List<Outline> {
  var outlines = footings.map(Outline.around)
  for patch in patches {
    for piece in patch.pieces { outlines.push(patch.outline_on(piece)) }
  }

  outlines
}

fn Patch.is_cleared_by(self, side: Relief) -> Bool {
  @pieces.all(piece => side.clears_all(@outline_on(piece)))
}

fn Patch.outline_on(self, piece: Piece) -> Outline {
  (near, far) = piece.stretch_by(@volume.bounds)
  Outline { near, far, heights: @volume.heights }
}

fn Patch.add_to(self, edit footings: List<Footing>) {
  for mark in @marks {
    along = least_along(@pieces, mark.place) else continue
    footings.push(Footing { along, height: mark.height })
  }
}
