// Finds the first ground that's too steep for a route, without looking at most of its returns.
//
// The rule needs two steps. Each ground return that the route covers becomes a footing, which is
// its distance along and its height. Then steepness.stet finds the first footing that's too steep
// with another. banks.tests does just that, and checks that the stages below give the same answer.
//
// 1. Once for all the routes, cloud.stet groups nearby returns into clusters. This is for speed.
// 2. If all of that ground is nearly level, nothing is too steep. This is for speed.
// 3. `gather` finds the clusters that the route may cover, and makes their returns into footings.
//    For speed, it puts that off for a cluster that's nearly flat, and keeps it whole as a patch.
// 4. relief.stet draws the patches and footings from the side, and rules out those that can't be
//    too steep with anything. That's usually all of them. This is for speed.
// 5. The patches that are left become footings too, and steepness.stet applies the rule.

import ./cloud { Cloud, Cluster, Mark, is_in_clusters, is_in_districts }
import ./pieces { Piece, is_no_later, least_along }
import ./plane { Along, Bounds, Place }
import ./profile { Limits }
import ./relief { Outline, Relief }
import ./route { Route }
import ./steepness { Footing, Tolerance, first_too_steep }

// A patch has its own copy of its pieces. Keeping any with more than this could copy a long path
// for every cluster.
const max_patch_pieces = 32

// A cluster is flat if its heights span at most a third of the rise that's always safe. The relief
// only knows a patch's lowest and highest, so comparing two can use up two thirds of that rise,
// which leaves the rest for the slope between them. Deeper patches would often not be ruled out,
// and shallower ones would be rarer. Only speed depends on this.
const flatness_divisor = 3

pub fn first_steep_ground(ground: Cloud, laid: Route, limits: Limits) -> Along? {
  claim every near: Footing, far: Footing {
    if is_footing(near, ground.marks, laid.pieces)
        and is_footing(far, ground.marks, laid.pieces)
        and near.along <= far.along
        and (Tolerance { limits, width: laid.width }).is_too_steep(near, far) {
      is_no_later(result, far.along)
    }
  }

  tolerance = Tolerance { limits, width: laid.width }

  // No run is shorter than the route's width, so this much is never too steep.
  safe_rise = tolerance.rise_over(laid.width)
  if ground.heights().depth() <= max(safe_rise, limits.step) { return none }

  (flat, footings) = gather(ground, laid.pieces, safe_rise / flatness_divisor)
  side = Relief.new(outlines_of(flat, footings), laid.length, tolerance)
  first_too_steep(not_cleared(side, flat, footings), tolerance)
}

// Whether one of the marks has this footing on the pieces.
pub spec fn is_footing(footing: Footing, marks: [Mark], pieces: [Piece]) -> Bool {
  any mark in marks {
    least_along(pieces, mark.place) == some(footing.along) and mark.height == footing.height
  }
}

// A cluster that hasn't been made into footings, and the pieces that may cover any of it.
type Patch { cluster: Cluster, pieces: List<Piece> }

spec fn Patch.has(self, footing: Footing) -> Bool { is_footing(footing, @cluster.marks, @pieces) }

spec fn is_among(footing: Footing, patches: [Patch], footings: [Footing]) -> Bool {
  footings.has(footing) or any patch in patches { patch.has(footing) }
}

// Returns the patches whose heights are within `depth` of each other, and the footings of the rest.
// It searches for all the pieces at once, since a footing needs the least of their distances along.
fn gather(ground: Cloud, pieces: [Piece], depth: Int) -> (List<Patch>, List<Footing>) {
  claim every footing: Footing {
    if is_footing(footing, ground.marks, pieces) { is_among(footing, result.0, result.1) }
  }

  var flat = List<Patch>(), footings = List<Footing>()
  for done, district in ground.districts {
    in_district = pieces_near(district.bounds, pieces)
    if in_district.is_empty() { continue }
    for searched, cluster in district.clusters {
      invariant every mark: Mark {
        if is_in_districts(mark, ground.districts[..done])
            or is_in_clusters(mark, district.clusters[..searched]) {
          is_gathered(mark, pieces, flat, footings)
        }
      }

      in_cluster = pieces_near(cluster.bounds, in_district)
      if in_cluster.is_empty() { continue }

      patch = Patch { cluster, pieces: in_cluster }
      if cluster.heights.depth() <= depth and patch.pieces.size <= max_patch_pieces {
        flat.push(patch)
      } else {
        patch.add_to(edit footings)
      }
    }
  }

  (flat, footings)
}

// If the pieces cover the mark, its footing is among these.
spec fn is_gathered(mark: Mark, pieces: [Piece], patches: [Patch], footings: [Footing]) -> Bool {
  if least_along(pieces, mark.place) is some(along) {
    is_among(Footing { along, height: mark.height }, patches, footings)
  }
}

fn pieces_near(bounds: Bounds, pieces: [Piece]) -> List<Piece> {
  claim agree_in(bounds, result, pieces)

  pieces.filter(piece => piece.may_cover(bounds))
}

spec fn agree_in(bounds: Bounds, kept: [Piece], pieces: [Piece]) -> Bool {
  every place: Place {
    if bounds.holds(place) { least_along(kept, place) == least_along(pieces, place) }
  }
}

fn outlines_of(patches: [Patch], footings: [Footing]) -> List<Outline> {
  claim every footing: Footing {
    if is_among(footing, patches, footings) {
      any outline in result { outline.holds(footing) }
    }
  }

  var outlines = footings.map(Outline.around)
  for patch in patches {
    for piece in patch.pieces { outlines.push(patch.outline_on(piece)) }
  }

  outlines
}

// Returns the footings that the relief can't rule out, including those in the patches.
fn not_cleared(side: Relief, patches: [Patch], take footings: List<Footing>) -> List<Footing> {
  claim every footing: Footing {
    if is_among(footing, patches, old footings) { side.clears(footing) or result.has(footing) }
  }

  for at, patch in patches {
    invariant every footing: Footing {
      if is_among(footing, patches[..at], old footings) {
        side.clears(footing) or footings.has(footing)
      }
    }

    if not patch.is_cleared_by(side) { patch.add_to(edit footings) }
  }

  footings.retain(footing => not side.clears(footing))
  footings
}

fn Patch.is_cleared_by(self, side: Relief) -> Bool {
  claim every footing: Footing {
    if result and @has(footing) { side.clears(footing) }
  }

  @pieces.all(piece => side.clears_all(@outline_on(piece)))
}

fn Patch.outline_on(self, piece: Piece) -> Outline {
  (near, far) = piece.stretch_by(@cluster.bounds)
  Outline { near, far, heights: @cluster.heights }
}

fn Patch.add_to(self, edit footings: List<Footing>) {
  claim every footing: Footing {
    if (old footings).has(footing) or @has(footing) { footings.has(footing) }
  }

  for mark in @cluster.marks {
    along = least_along(@pieces, mark.place) else continue
    footings.push(Footing { along, height: mark.height })
  }
}
