// Divides a sweep into wedges around the scanner, and surveys each of them.

import math { tau }
import ./clearance { Clearance, measure }
import ./ground { classify }
import ./point { Point }
import ./profile { Class, Limits, Sample, max_length }

// Where a point is: its wedge, and its place in that wedge's profile.
pub data Spot { wedge: Size, sample: Sample }

pub data Survey {
  classes: List<Class>,         // One for each spot.
  clearances: List<Clearance>,  // One for each wedge.
}

// Returns none for a point that isn't finite, or is beyond `max_length`.
pub fn locate(point: Point, scanner_height: F64, wedge_count: Size) -> Spot? {
  require wedge_count > 0

  (x, y) = (F64(point.x), F64(point.y))
  range = try to_millimeters((x * x + y * y).sqrt()).to_int(0, max_length)
  height = try to_millimeters(F64(point.z) + scanner_height).to_int(-max_length, max_length)
  Spot { wedge: wedge_at(y.atan2(x), wedge_count), sample: Sample { range, height } }
}

pub fn to_millimeters(meters: F64) -> F64 { (meters * 1000.0).round() }

// Wedge 0 is centered straight ahead, and the numbers go up to the left.
fn wedge_at(bearing: F64, wedge_count: Size) -> Size {
  nearest = (bearing * (F64(wedge_count) / tau) + 0.5).floor().to_int()
    else panic("a finite point has a bearing")
  nearest.floor_mod(wedge_count)
}

// Classes every spot, and measures every wedge.
pub fn survey(spots: [Spot], wedge_count: Size, limits: Limits) -> Survey {
  var classes = List.filled(spots.size, Class.obstacle), clearances = List<Clearance>()
  for members in sort_into_wedges(spots, wedge_count) {
    samples = members.map(member => member.sample)
    wedge_classes = classify(samples, limits)
    clearances.push(measure(samples, wedge_classes, limits))
    for at, member in members { classes[member.index] = wedge_classes[at] }
  }

  Survey { classes, clearances }
}

// A spot's sample and its index in the sweep.
data Member { sample: Sample, index: Size }

// Lists each wedge's members from the scanner outward, and upward where their ranges tie.
fn sort_into_wedges(spots: [Spot], wedge_count: Size) -> List<List<Member>> {
  var wedges = List.filled(wedge_count, List<Member>())
  for index, spot in spots {
    wedges[spot.wedge].push(Member { sample: spot.sample, index })
  }

  for edit members in wedges { members.sort_by_int(member => outward_key(member.sample)) }
  wedges
}

fn outward_key(sample: Sample) -> Int { sample.range * (1 << 32) + sample.height }
