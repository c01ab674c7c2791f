// Finds the first ground that's too steep for a route, without looking at most of its returns.

import ./cloud { Cloud, Cluster, Mark, is_in_clusters, is_in_districts }
import ./pieces { Piece, is_no_later, least_along }
import ./plane { Along, Bounds, Place }
import ./profile { Limits }
import ./relief { Outline, Relief }
import ./route { Route }
import ./steepness { Footing, Tolerance, first_too_steep }

// A patch has its own copy of its pieces. Keeping any with more than this could copy a long path
// for every cluster.
const max_patch_pieces = 32

pub fn first_steep_ground(ground: Cloud, laid: Route, limits: Limits) -> Along? {
  claim every near: Footing, far: Footing {
    if is_footing(near, ground.marks, laid.pieces)
        and is_footing(far, ground.marks, laid.pieces)
        and near.along <= far.along
        and (Tolerance { limits, width: laid.width }).is_too_steep(near, far) {
      is_no_later(result, far.along)
    }
  }

  tolerance = Tolerance { limits, width: laid.width }
  across = tolerance.rise_over(laid.width)
  if ground.heights().depth() <= max(across, limits.step) { return none }

  // The relief takes a flat patch as a whole, and two of them still leave it some room.
  (flat, footings) = gather(ground, laid.pieces, across / 3)
  side = Relief.new(outlines_of(flat, footings), laid.length, tolerance)
  first_too_steep(not_cleared(side, flat, footings), tolerance)
}

// Whether one of the marks has this footing on the pieces.
pub spec fn is_footing(footing: Footing, marks: [Mark], pieces: [Piece]) -> Bool {
  any mark in marks {
    least_along(pieces, mark.place) == some(footing.along) and mark.height == footing.height
  }
}

// A cluster, and the pieces that may cover any of it.
type Patch { cluster: Cluster, pieces: List<Piece> }

spec fn Patch.has(self, footing: Footing) -> Bool { is_footing(footing, @cluster.marks, @pieces) }

spec fn is_among(footing: Footing, patches: [Patch], footings: [Footing]) -> Bool {
  footings.has(footing) or any patch in patches { patch.has(footing) }
}

// Returns the patches whose heights are within `depth` of each other, and the footings of the rest.
fn gather(ground: Cloud, pieces: [Piece], depth: Int) -> (List<Patch>, List<Footing>) {
  claim every footing: Footing {
    if is_footing(footing, ground.marks, pieces) { is_among(footing, result.0, result.1) }
  }

  var flat = List<Patch>(), footings = List<Footing>()
  for done, district in ground.districts {
    invariant every mark: Mark {
      if is_in_districts(mark, ground.districts[..done]) {
        is_gathered(mark, pieces, flat, footings)
      }
    }

    in_district = pieces_by(district.bounds, pieces)
    if in_district.is_empty() { continue }
    for searched, cluster in district.clusters {
      invariant every mark: Mark {
        if is_in_districts(mark, ground.districts[..done])
            or is_in_clusters(mark, district.clusters[..searched]) {
          is_gathered(mark, pieces, flat, footings)
        }
      }

      in_cluster = pieces_by(cluster.bounds, in_district)
      if in_cluster.is_empty() { continue }

      patch = Patch { cluster, pieces: in_cluster }
      if cluster.heights.depth() <= depth and patch.pieces.size <= max_patch_pieces {
        flat.push(patch)
      } else {
        patch.add_to(edit footings)
      }
    }
  }

  (flat, footings)
}

// If the pieces cover the mark, its footing is among these.
spec fn is_gathered(mark: Mark, pieces: [Piece], patches: [Patch], footings: [Footing]) -> Bool {
  if least_along(pieces, mark.place) is some(along) {
    is_among(Footing { along, height: mark.height }, patches, footings)
  }
}

fn pieces_by(bounds: Bounds, pieces: [Piece]) -> List<Piece> {
  claim agree_in(bounds, result, pieces)

  pieces.filter(piece => piece.may_cover(bounds))
}

spec fn agree_in(bounds: Bounds, kept: [Piece], pieces: [Piece]) -> Bool {
  every place: Place {
    if bounds.holds(place) { least_along(kept, place) == least_along(pieces, place) }
  }
}

fn outlines_of(patches: [Patch], footings: [Footing]) -> List<Outline> {
  claim every footing: Footing {
    if is_among(footing, patches, footings) {
      any outline in result { outline.holds(footing) }
    }
  }

  var outlines = footings.map(Outline.around)
  for patch in patches {
    for piece in patch.pieces { outlines.push(patch.outline_on(piece)) }
  }

  outlines
}

fn not_cleared(side: Relief, patches: [Patch], take footings: List<Footing>) -> List<Footing> {
  claim every footing: Footing {
    if is_among(footing, patches, old footings) { side.clears(footing) or result.has(footing) }
  }

  for at, patch in patches {
    invariant every footing: Footing {
      if is_among(footing, patches[..at], old footings) {
        side.clears(footing) or footings.has(footing)
      }
    }

    if not patch.is_cleared_by(side) { patch.add_to(edit footings) }
  }

  footings.retain(footing => not side.clears(footing))
  footings
}

fn Patch.is_cleared_by(self, side: Relief) -> Bool {
  claim every footing: Footing {
    if result and @has(footing) { side.clears(footing) }
  }

  @pieces.all(piece => side.clears_all(@outline_on(piece)))
}

fn Patch.outline_on(self, piece: Piece) -> Outline {
  (near, far) = piece.stretch_by(@cluster.bounds)
  Outline { near, far, heights: @cluster.heights }
}

fn Patch.add_to(self, edit footings: List<Footing>) {
  claim every footing: Footing {
    if (old footings).has(footing) or @has(footing) { footings.has(footing) }
  }

  for mark in @cluster.marks {
    along = least_along(@pieces, mark.place) else continue
    footings.push(Footing { along, height: mark.height })
  }
}
