// Finds the returns that a path covers, without trying every return against every piece.

import ./pieces { Piece, earlier, is_no_later }
import ./plane { Along, Bounds, Place, nowhere, place_of }
import ./point { Point }
import ./profile { max_length }
import ./relief { Band, no_heights }
import ./units { to_height }

// Clusters and districts are runs of this many marks.
pub const cluster_size = 32
pub const district_size = 64 * cluster_size

type Elevation = i32 where -max_length <= it <= max_length

// A return's place and rounded height. Sorting these is most of what paths cost, so they're kept
// small.
pub data Mark { place: Place, height: Elevation, order: u32 }

// A box around some marks.
pub data Volume { bounds: Bounds, heights: Band }

pub spec fn Volume.holds(self, mark: Mark) -> Bool {
  @bounds.holds(mark.place) and @heights.holds(mark.height)
}

// Some returns, in an order that keeps neighbors together, with a box around each run.
pub type Cloud {
  pub readonly marks: List<Mark>,
  pub readonly clusters: List<Volume>,
  pub readonly districts: List<Volume>,
}
  claim are_bounded(@marks, @clusters, cluster_size)
  claim are_bounded(@marks, @districts, district_size)

spec fn are_bounded(marks: [Mark], boxes: [Volume], size: Int) -> Bool {
  size > 0
    and boxes.size == marks.size.ceil_div(size)
    and every at, mark in marks { at / size < boxes.size and boxes[at / size].holds(mark) }
}

// Leaves out the points that aren't in `area`.
pub fn Cloud.new(points: [Point], scanner_height: F64, area: Bounds) -> Cloud {
  claim every point in points {
    if place_of(point) is some(place) and area.holds(place) {
      any mark in result.marks {
        mark.place == place and to_height(F64(point.z) + scanner_height) == some(Int(mark.height))
      }
    }
  }

  var marks = points.filter_map(point => mark_of(point, scanner_height, area))
  marks.sort_by_int(mark => mark.order)
  clusters = bound_runs(marks, cluster_size)
  districts = bound_runs(marks, district_size)
  Cloud { marks, clusters, districts }
}

fn mark_of(point: Point, scanner_height: F64, area: Bounds) -> Mark? {
  place = try place_of(point)
  if not area.holds(place) { return none }
  height = to_height(F64(point.z) + scanner_height) else panic("an accepted point has a height")
  Mark { place, height: i32(height), order: z_order(place, area) }
}

// Returns the least distance along of any mark that a piece covers.
pub fn Cloud.first_on(self, pieces: [Piece]) -> Along? {
  claim every piece in pieces {
    every mark in @marks { is_no_later(result, piece.distance_along(mark.place)) }
  }

  var first: Along? = none
  for piece in pieces {
    if first is some(distance) and distance <= piece.start { continue }
    first = earlier(first, @first_on_piece(piece))
  }

  first
}

fn Cloud.first_on_piece(self, piece: Piece) -> Along? {
  claim every mark in @marks { is_no_later(result, piece.distance_along(mark.place)) }

  var first: Along? = none, at = 0
  while at < @marks.size {
    invariant at >= 0 and every done, mark in @marks {
      if done < at { is_no_later(first, piece.distance_along(mark.place)) }
    }

    if at % district_size == 0 and not piece.may_cover(@districts[at / district_size].bounds) {
      at += district_size
    } else if at % cluster_size == 0 and not piece.may_cover(@clusters[at / cluster_size].bounds) {
      at += cluster_size
    } else {
      first = earlier(first, piece.distance_along(@marks[at].place))
      at += 1
    }
  }

  first
}

pub fn Cloud.heights(self) -> Band {
  claim every mark in @marks { result.holds(mark.height) }

  var heights = no_heights
  for done, district in @districts {
    invariant every at, mark in @marks {
      if at / district_size < done { heights.holds(mark.height) }
    }

    heights = heights.join(district.heights)
  }

  heights
}

fn bound_runs(marks: [Mark], size: Size) -> List<Volume> {
  require size > 0
  claim are_bounded(marks, result, size)

  List.filled_by(marks.size.ceil_div(size), run => bound(marks[run * size..].first_items(size)))
}

fn bound(marks: [Mark]) -> Volume {
  claim every mark in marks { result.holds(mark) }

  var bounds = nowhere, heights = no_heights
  for mark in marks {
    bounds = bounds.join(Bounds { low: mark.place, high: mark.place })
    heights = heights.join(Band.at(mark.height))
  }

  Volume { bounds, heights }
}

// Interleaves the bits of a place's column and row in `area`. Only speed depends on it. The grid is
// as fine as 16 bits allow, since a run in one cell can be spread all over it, and so reach into a
// path beside it.
fn z_order(place: Place, area: Bounds) -> u32 {
  require area.holds(place)

  (offset, diagonal) = (place.minus(area.low), area.high.minus(area.low))
  shift = max(16 - u32(max(diagonal.x, diagonal.y)).leading_zeros(), 0)
  (spread(u32(offset.x) >> shift) << 1) | spread(u32(offset.y) >> shift)
}

fn spread(number: u32) -> u32 {
  var bits = (number | (number <<% 8)) & 0x00ff_00ff
  bits = (bits | (bits << 4)) & 0x0f0f_0f0f
  bits = (bits | (bits << 2)) & 0x3333_3333
  (bits | (bits << 1)) & 0x5555_5555
}
