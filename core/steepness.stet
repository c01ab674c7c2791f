// Finds the first ground on a path that's too steep for it. This is the rule itself, and the
// last stage of the search that banks.stet lays out.

import ./pieces { earlier, is_no_later }
import ./plane { Along, Distance, Shift, ticks_per_millimeter }
import ./profile { Height, Limits, Slope, slope_scale }

// Each run is taken to be this much longer, which leaves it right to a centimeter. Otherwise the
// rounding of two heights could put ground that's right at the slope limit over it.
const leeway = 9 * ticks_per_millimeter

// A rise times this is in the same unit as a slope times a run.
const rise_scale = slope_scale * ticks_per_millimeter

// A ground return that a path covers.
pub data Footing { along: Along, height: Height }

// What's too steep for one path.
pub data Tolerance { limits: Limits, width: Distance }

pub spec fn Tolerance.is_too_steep(self, a: Footing, b: Footing) -> Bool {
  rise = (a.height - b.height).abs()
  run = (a.along - b.along).abs() + @width + leeway
  rise > @limits.step and rise * 10_000_000 > @limits.slope * run
}

// What the slope limit allows over this many ticks, rounded down to the millimeter.
pub fn Tolerance.rise_over(self, run: Shift) -> Int { (@limits.slope * run).floor_div(rise_scale) }

// Returns the least distance along of the farther of two footings that are too steep.
pub fn first_too_steep(take footings: List<Footing>, tolerance: Tolerance) -> Along? {
  claim every near in old footings {
    every far in old footings {
      if near.along <= far.along and tolerance.is_too_steep(near, far) {
        is_no_later(result, far.along)
      }
    }
  }

  footings.sort_by_int(footing => footing.along)
  upside_down = footings.map(footing => Footing { ..footing, height: -footing.height })
  earlier(first_rise(footings, tolerance), first_rise(upside_down, tolerance))
}

// Returns the distance along of the first footing that's too steep above one before it.
fn first_rise(footings: [Footing], tolerance: Tolerance) -> Along? {
  proved require every far in 0..footings.size {
    every near in 0..far { footings[near].along <= footings[far].along }
  }

  claim every far, top in footings {
    every near in 0..far {
      if tolerance.is_steep_rise(footings[near], top) { is_no_later(result, top.along) }
    }
  }

  slope = tolerance.limits.slope
  var feet = List<Footing>()
  for at, top in footings {
    invariant every done in 0..at { stand_for(feet, footings[done], slope) }
    invariant every far in 0..at {
      every near in 0..far { not tolerance.is_steep_rise(footings[near], footings[far]) }
    }

    if is_steep_above_any(feet, top, tolerance) { return top.along }
    add_foot(top, slope, edit feet)
  }

  none
}

fn is_steep_above_any(feet: [Footing], top: Footing, tolerance: Tolerance) -> Bool {
  proved require are_stairs(feet, tolerance.limits.slope)
  claim result == any foot in feet { tolerance.is_steep_rise(foot, top) }

  // Of those that are more than a step lower, the last has the lowest intercept.
  count = feet.partition_point(foot => top.height - foot.height > tolerance.limits.step)
  count > 0 and tolerance.is_steep_rise(feet[count - 1], top)
}

fn add_foot(added: Footing, slope: Slope, edit feet: List<Footing>) {
  proved require are_stairs(feet, slope) and every foot in feet { foot.along <= added.along }
  claim are_stairs(feet, slope) and every foot in feet { foot.along <= added.along }
  claim stand_for(feet, added, slope) and every foot in old feet { stand_for(feet, foot, slope) }

  feet.truncate(feet.partition_point(foot => foot.height < added.height))
  if feet.last() is some(foot) and foot.intercept(slope) <= added.intercept(slope) { return }
  feet.push(added)
}

// The heights go up, and the intercepts go down.
spec fn are_stairs(feet: [Footing], slope: Slope) -> Bool {
  every high in 0..feet.size {
    every low in 0..high {
      feet[low].height < feet[high].height
        and feet[low].intercept(slope) > feet[high].intercept(slope)
    }
  }
}

// A footing isn't needed as the foot of a rise if another is as low, and has as low an intercept.
spec fn stand_for(feet: [Footing], other: Footing, slope: Slope) -> Bool {
  any foot in feet {
    foot.height <= other.height and foot.intercept(slope) <= other.intercept(slope)
  }
}

// `top` is at least as far along as `foot`.
fn Tolerance.is_steep_rise(self, foot: Footing, top: Footing) -> Bool {
  Limits { slope, step, .. } = @limits
  top.height - foot.height > step
    and top.intercept(slope) - foot.intercept(slope) > slope * (@width + leeway)
}

// The height, at the path's start and times `rise_scale`, of the line that climbs to the footing at
// this slope.
fn Footing.intercept(self, slope: Slope) -> Int { @height * rise_scale - slope * @along }
