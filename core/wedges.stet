// Divides a sweep into wedges around the scanner, and surveys each of them.

import math { tau }
import ./clearance { Clearance, measure }
import ./exact
import ./ground { classify }
import ./point { Point }
import ./profile { Class, Limits, Sample, is_in_order, under_car }
import ./rules
import ./units { is_nearest_millimeter, to_millimeters, to_unsigned_millimeters }
import ./terms { is_drivable, is_open_road, towers_over }

// Where a point is: its wedge, and its place in that wedge's profile.
pub data Spot { wedge: Size, sample: Sample }

pub data Survey {
  classes: List<Class>,         // One for each spot.
  clearances: List<Clearance>,  // One for each wedge.
  wedges: List<List<Member>>,   // Each wedge's spots, from the scanner outward.
}

// Returns none for a point that isn't finite, or is beyond `max_length`.
pub fn locate(point: Point, scanner_height: F64, wedge_count: Size) -> Spot? {
  require wedge_count > 0
  claim if result is some(spot) { spot.wedge < wedge_count }
  claim if is_no_farther_than(1e6, point, scanner_height) { result is not none }
  claim if result is some(spot) {
    is_no_farther_than(1e6 + 0.001, point, scanner_height)
      and is_nearest_millimeter(spot.sample.range, range_of(point))
      and is_nearest_millimeter(spot.sample.height, F64(point.z) + scanner_height)
  }

  (x, y) = (F64(point.x), F64(point.y))
  range = try to_unsigned_millimeters((x * x + y * y).sqrt())
  height = try to_millimeters(F64(point.z) + scanner_height)

  // Adding 0 turns -0 into 0. A zero's sign can change when a point is passed again, and its wedge
  // mustn't.
  bearing = (y + 0.0).atan2(x + 0.0)
  Spot { wedge: wedge_at(bearing, wedge_count), sample: Sample { range, height } }
}

// Whether a point's range and height are both at most `meters`. That's false if either is NaN.
pub spec fn is_no_farther_than(meters: F64, point: Point, scanner_height: F64) -> Bool {
  0.0 <= range_of(point) <= meters and (F64(point.z) + scanner_height).abs() <= meters
}

spec fn range_of(point: Point) -> F64 {
  (F64(point.x) * F64(point.x) + F64(point.y) * F64(point.y)).sqrt()
}

// Wedge 0 is centered straight ahead, and the numbers go up to the left.
pub fn wedge_at(bearing: F64, wedge_count: Size) -> Size {
  require wedge_count > 0

  nearest = (bearing * (F64(wedge_count) / tau) + 0.5).floor().to_int()
    else panic("a finite point has a bearing")
  nearest.floor_mod(wedge_count)
}

// Classes every spot, and measures every wedge.
pub fn survey(spots: [Spot], wedge_count: Size, limits: Limits) -> Survey {
  proved require every spot in spots { spot.wedge < wedge_count }
  claim result.classes.size == spots.size and result.clearances.size == wedge_count
  claim lists_wedges(result, spots)

  // **No steep ground.**
  claim every wedge in 0..wedge_count { has_no_steep_ground(spots, result.classes, wedge, limits) }

  // **Clear means seen,** and **no obstacle is missed.**
  claim every wedge, clearance in result.clearances {
    is_borne_out(clearance, spots, result.classes, wedge)
  }

  // **Nothing low is overhead,** and the other rules that go along a wedge.
  claim every wedge, clearance in result.clearances {
    follows_profile(clearance, spots, result.classes, wedge, limits)
  }

  wedges = sort_into_wedges(spots, wedge_count)
  var classes = List.filled(spots.size, Class.obstacle), clearances = List<Clearance>()
  for wedge, members in wedges {
    invariant classes.size == spots.size and clearances.size == wedge
    invariant every done in 0..wedge { has_no_steep_ground(spots, classes, done, limits) }
    invariant every done in 0..wedge { is_borne_out(clearances[done], spots, classes, done) }
    invariant every done in 0..wedge {
      follows_profile(clearances[done], spots, classes, done, limits)
    }

    samples = members.map(member => member.sample)
    wedge_classes = classify(samples, limits)
    clearance = measure(samples, wedge_classes, limits)
    prove keeps_profile_rules(clearance, samples, wedge_classes, limits) by {
      unfold keeps_profile_rules(clearance, samples, wedge_classes, limits)
    }

    spec before = classes
    scatter(wedge_classes, members, edit classes)
    prove classes_among(members, classes) == wedge_classes
    prove follows_profile(clearance, spots, classes, wedge, limits)
    prove every done in 0..wedge {
      follows_profile(clearances[done], spots, classes, done, limits)
    } by {
      other_wedges_are_ignored(clearances[done], spots, before, classes, done, limits)
    }

    prove has_no_steep_ground(spots, classes, wedge, limits)
    prove is_borne_out(clearance, spots, classes, wedge)
    clearances.push(clearance)
  }

  Survey { classes, clearances, wedges }
}

// The survey has each wedge's spots, in order.
pub spec fn lists_wedges(found: Survey, spots: [Spot]) -> Bool {
  found.wedges.size == found.clearances.size and every wedge, members in found.wedges {
    lists_wedge(members, spots, wedge) and is_in_order(members.map(member => member.sample))
  }
}

// All that `survey` claims of the classes and the clearances.
pub spec fn keeps_rules(found: Survey, spots: [Spot], limits: Limits) -> Bool {
  found.classes.size == spots.size and every wedge, clearance in found.clearances {
    has_no_steep_ground(spots, found.classes, wedge, limits)
      and is_borne_out(clearance, spots, found.classes, wedge)
      and follows_profile(clearance, spots, found.classes, wedge, limits)
  }
}

// No ground in the wedge towers over any return there, or is too far above or below other ground.
pub spec fn has_no_steep_ground(
  spots: [Spot],
  classes: [Class],
  wedge: Int,
  limits: Limits,
) -> Bool {
  every i, spot in spots {
    if spot.wedge == wedge and classes[i] is :ground {
      is_drivable(under_car, spot.sample, limits) and every j, other in spots {
        if other.wedge == wedge {
          not towers_over(spot.sample, other.sample, limits)
            and (classes[j] is not :ground or is_drivable(spot.sample, other.sample, limits))
        }
      }
    }
  }
}

// Each of a clearance's ranges is that of a return in the wedge, and no obstacle there is nearer.
pub spec fn is_borne_out(
  clearance: Clearance,
  spots: [Spot],
  classes: [Class],
  wedge: Int,
) -> Bool {
  (if clearance.ground_end is some(range) { was_seen(spots, classes, wedge, :ground, range) })
    and (if clearance.obstacle is some(range) { was_seen(spots, classes, wedge, :obstacle, range) })
    and every i, spot in spots {
      if spot.wedge == wedge and classes[i] is :obstacle {
        clearance.obstacle is some(nearest)
          and (clearance.ground_end else 0) <= nearest <= spot.sample.range
      }
    }
}

pub spec fn was_seen(
  spots: [Spot],
  classes: [Class],
  wedge: Int,
  class: Class,
  range: Int,
) -> Bool {
  any i, spot in spots {
    spot.wedge == wedge and classes[i] == class and spot.sample.range == range
  }
}

// The wedge's spots, taken in order from the scanner outward, keep the rules for a profile.
pub spec fn follows_profile(
  clearance: Clearance,
  spots: [Spot],
  classes: [Class],
  wedge: Int,
  limits: Limits,
) -> Bool {
  any members: List<Member> {
    samples = members.map(member => member.sample)
    lists_wedge(members, spots, wedge)
      and is_in_order(samples)
      and keeps_profile_rules(clearance, samples, classes_among(members, classes), limits)
  }
}

spec fn keeps_profile_rules(
  clearance: Clearance,
  samples: [Sample],
  classes: [Class],
  limits: Limits,
) -> Bool {
  opaque

  require classes.size == samples.size

  no_ground_floats = rules.no_ground_floats(samples, classes, limits)
    and rules.barriers_over_level_road_are_obstacles(samples, classes, limits)

  nothing_low_is_overhead = rules.overhead_clears_ground_before(samples, classes, limits)
    and rules.overhead_clears_ground_after(samples, classes, limits)
    and rules.overhead_clears_hidden_road(samples, classes, limits)

  bridges_are_overhead = rules.bridges_are_overhead(samples, classes, limits)
    and rules.bridges_over_level_road_are_overhead(samples, classes, limits)

  open_road_is_clear = if is_open_road(samples, limits) {
    clearance == Clearance { ground_end: samples.last()?.range, obstacle: none }
      and every class in classes { class is :ground }
  }

  is_exact = classes == exact.classes_of(samples, limits)
    and exact.is_clearance(clearance, samples, classes, limits)

  no_ground_floats
    and nothing_low_is_overhead
    and bridges_are_overhead
    and open_road_is_clear
    and is_exact
    and rules.repeats_share_class(samples, classes)
}

spec fn classes_among(members: [Member], classes: [Class]) -> [Class] {
  members.map(member => classes.get(member.index) else Class.obstacle)
}

proof fn other_wedges_are_ignored(
  clearance: Clearance,
  spots: [Spot],
  before: [Class],
  after: [Class],
  wedge: Int,
  limits: Limits,
) {
  require before.size == spots.size, after.size == spots.size
  require every i, spot in spots { spot.wedge != wedge or before[i] == after[i] }
  require follows_profile(clearance, spots, before, wedge, limits)
  claim follows_profile(clearance, spots, after, wedge, limits)

  prove every members: List<Member> {
    if lists_wedge(members, spots, wedge) {
      classes_among(members, before) == classes_among(members, after)
    }
  }
}

// A spot's sample and its index in the sweep.
pub data Member { sample: Sample, index: Size }

spec fn are_distinct(members: [Member]) -> Bool {
  every i in 0..members.size {
    every j in 0..i { members[i].index != members[j].index }
  }
}

// The members are the wedge's spots, each of them once.
spec fn lists_wedge(members: [Member], spots: [Spot], wedge: Int) -> Bool {
  are_distinct(members)
    and every member in members {
      member.index < spots.size
        and spots[member.index].wedge == wedge
        and spots[member.index].sample == member.sample
    }
    and every index, spot in spots {
      if spot.wedge == wedge {
        any member in members { member.index == index }
      }
    }
}

// Lists each wedge's members from the scanner outward, and upward where their ranges tie.
fn sort_into_wedges(spots: [Spot], wedge_count: Size) -> List<List<Member>> {
  proved require every spot in spots { spot.wedge < wedge_count }
  claim result.size == wedge_count
  claim every wedge, members in result {
    lists_wedge(members, spots, wedge) and is_in_order(members.map(member => member.sample))
  }

  var wedges = List.filled(wedge_count, List<Member>())
  for index, spot in spots {
    invariant every wedge, members in wedges { lists_wedge(members, spots[..index], wedge) }

    wedges[spot.wedge].push(Member { sample: spot.sample, index })
  }

  for at in 0..wedge_count {
    invariant every wedge, members in wedges { lists_wedge(members, spots, wedge) }
    invariant every done in 0..at { is_in_order(wedges[done].map(member => member.sample)) }

    wedges[at].sort_by_int(member => outward_key(member.sample))
  }

  wedges
}

fn outward_key(sample: Sample) -> Int { sample.range * (1 << 32) + sample.height }

// Stores each member's class at its index in the sweep.
fn scatter(wedge_classes: [Class], members: [Member], edit classes: [Class]) {
  require wedge_classes.size == members.size
  proved require are_distinct(members) and every member in members { member.index < classes.size }
  claim every at, member in members { classes[member.index] == wedge_classes[at] }

  claim every index, class in classes {
    class == (old classes)[index] or any member in members { member.index == index }
  }

  for at, member in members { classes[member.index] = wedge_classes[at] }
}
