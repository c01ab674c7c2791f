// Finds the returns that a path covers, without trying every return against every piece.
//
// The returns are sorted so that neighbors are together, and cut into districts, which are cut into
// clusters. Each of those has a box around it. A search goes through the districts, then a
// district's clusters, then a cluster's marks, and skips any box that its pieces can't cover.
// The search for obstacles is here, and banks.stet has the one for steep ground.

import ./heights { HeightRange, no_heights }
import ./pieces { Piece, earlier, is_no_later }
import ./plane { Along, Bounds, Place, nowhere, place_of }
import ./point { Point }
import ./profile { max_length }
import ./units { to_millimeters }

// The most marks in each. Only speed depends on these.
const cluster_size = 32
pub const district_size = 64 * cluster_size

type Elevation = i32 where -max_length <= it <= max_length

// A return's place and rounded height. Sorting these is most of what paths cost, so they're kept
// small.
pub data Mark { place: Place, height: Elevation, order: u32 }

pub type Cluster {
  pub readonly marks: [Mark],
  pub readonly bounds: Bounds,
  pub readonly heights: HeightRange,
}
  claim every mark in @marks { @bounds.holds(mark.place) and @heights.holds(mark.height) }

pub type District {
  pub readonly clusters: List<Cluster>,
  pub readonly bounds: Bounds,
  heights: HeightRange,
}
  claim every mark: Mark {
    if is_in_clusters(mark, @clusters) { @bounds.holds(mark.place) and @heights.holds(mark.height) }
  }

pub type Cloud { pub readonly marks: [Mark], pub readonly districts: List<District> }
  claim every mark in @marks { is_in_districts(mark, @districts) }

pub spec fn is_in_clusters(mark: Mark, clusters: [Cluster]) -> Bool {
  any cluster in clusters { cluster.marks.has(mark) }
}

pub spec fn is_in_districts(mark: Mark, districts: [District]) -> Bool {
  any district in districts { is_in_clusters(mark, district.clusters) }
}

// Marks the points that are in `area`, in an order that keeps neighbors together.
pub fn marks_of(points: [Point], scanner_height: F64, area: Bounds) -> List<Mark> {
  claim every point in points {
    if place_of(point) is some(place) and area.holds(place) {
      any mark in result {
        mark.place == place
          and to_millimeters(F64(point.z) + scanner_height) == some(Int(mark.height))
      }
    }
  }

  var marks = points.filter_map(point => mark_of(point, scanner_height, area))
  marks.sort_by_int(mark => mark.order)
  marks
}

fn mark_of(point: Point, scanner_height: F64, area: Bounds) -> Mark? {
  place = try place_of(point)
  if not area.holds(place) { return none }
  height =
    to_millimeters(F64(point.z) + scanner_height) else panic("an accepted point has a height")
  Mark { place, height: i32(height), order: z_order(place, area) }
}

pub fn Cloud.new(marks: [Mark]) -> Cloud {
  claim result.marks == marks

  Cloud { marks, districts: runs_of(marks, district_size).map(District.new) }
}

fn District.new(marks: [Mark]) -> District {
  claim every mark in marks { is_in_clusters(mark, result.clusters) }

  clusters = runs_of(marks, cluster_size).map(Cluster.new)
  var bounds = nowhere, heights = no_heights
  for cluster in clusters {
    bounds = bounds.join(cluster.bounds)
    heights = heights.join(cluster.heights)
  }

  District { clusters, bounds, heights }
}

fn Cluster.new(marks: [Mark]) -> Cluster {
  claim result.marks == marks

  var bounds = nowhere, heights = no_heights
  for mark in marks {
    bounds = bounds.join(Bounds { low: mark.place, high: mark.place })
    heights = heights.join(HeightRange.at(mark.height))
  }

  Cluster { marks, bounds, heights }
}

fn runs_of(marks: [Mark], size: Size) -> List<[Mark]> {
  require size > 0
  claim every mark in marks {
    any run in result { run.has(mark) }
  }

  List.filled_by(marks.size.ceil_div(size), run => marks[run * size..].first_items(size))
}

// Returns the least distance along of any mark that a piece covers. It searches for one piece at a
// time, so that it can skip all the pieces beyond the first mark that it finds.
pub fn Cloud.first_on(self, pieces: [Piece]) -> Along? {
  claim every piece in pieces {
    every mark in @marks { is_no_later(result, piece.distance_along(mark.place)) }
  }

  var first: Along? = none
  for piece in pieces {
    if first is some(distance) and distance <= piece.start { continue }
    first = earlier(first, @first_on_piece(piece))
  }

  first
}

fn Cloud.first_on_piece(self, piece: Piece) -> Along? {
  claim every mark in @marks { is_no_later(result, piece.distance_along(mark.place)) }

  var first: Along? = none
  for done, district in @districts {
    invariant every mark: Mark {
      if is_in_districts(mark, @districts[..done]) {
        is_no_later(first, piece.distance_along(mark.place))
      }
    }

    if not piece.may_cover(district.bounds) { continue }
    for searched, cluster in district.clusters {
      invariant every mark: Mark {
        if is_in_districts(mark, @districts[..done])
            or is_in_clusters(mark, district.clusters[..searched]) {
          is_no_later(first, piece.distance_along(mark.place))
        }
      }

      if not piece.may_cover(cluster.bounds) { continue }
      first = earlier(first, cluster.first_on_piece(piece))
    }
  }

  first
}

fn Cluster.first_on_piece(self, piece: Piece) -> Along? {
  claim every mark in @marks { is_no_later(result, piece.distance_along(mark.place)) }

  var first: Along? = none
  for mark in @marks { first = earlier(first, piece.distance_along(mark.place)) }
  first
}

pub fn Cloud.heights(self) -> HeightRange {
  claim every mark in @marks { result.holds(mark.height) }

  var heights = no_heights
  for done, district in @districts {
    invariant every mark: Mark {
      if is_in_districts(mark, @districts[..done]) { heights.holds(mark.height) }
    }

    heights = heights.join(district.heights)
  }

  heights
}

// Interleaves the bits of a place's column and row in `area`. Only speed depends on it. The grid is
// as fine as 16 bits allow, since a run in one cell can be spread all over it, and so reach into a
// path beside it.
fn z_order(place: Place, area: Bounds) -> u32 {
  require area.holds(place)

  (offset, diagonal) = (place.minus(area.low), area.high.minus(area.low))
  shift = max(16 - u32(max(diagonal.x, diagonal.y)).leading_zeros(), 0)
  (spread(u32(offset.x) >> shift) << 1) | spread(u32(offset.y) >> shift)
}

fn spread(number: u32) -> u32 {
  var bits = (number | (number <<% 8)) & 0x00ff_00ff
  bits = (bits | (bits << 4)) & 0x0f0f_0f0f
  bits = (bits | (bits << 2)) & 0x3333_3333
  (bits | (bits << 1)) & 0x5555_5555
}
