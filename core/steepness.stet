// Finds the first ground on a path that's too steep for it.

import ./pieces { earlier }
import ./plane { Along, Distance, Shift, ticks_per_millimeter }
import ./profile { Height, Limits, Slope, slope_scale }

// Each run is taken to be this much longer, which leaves it right to a centimeter. Otherwise the
// rounding of two heights could put ground that's right at the slope limit over it.
const leeway = 9 * ticks_per_millimeter

// A rise times this is in the same unit as a slope times a run.
const rise_scale = slope_scale * ticks_per_millimeter

// A ground return that a path covers.
pub data Footing { along: Along, height: Height }

// What's too steep for one path.
pub data Tolerance { limits: Limits, width: Distance }

// What the slope limit allows over this many ticks, rounded down to the millimeter.
pub fn Tolerance.rise_over(self, run: Shift) -> Int { (@limits.slope * run).floor_div(rise_scale) }

// Returns the least distance along of the farther of two footings that are too steep.
pub fn first_too_steep(take footings: List<Footing>, tolerance: Tolerance) -> Along? {
  footings.sort_by_int(footing => footing.along)
  upside_down = footings.map(footing => Footing { ..footing, height: -footing.height })
  earlier(first_rise(footings, tolerance), first_rise(upside_down, tolerance))
}

// Returns the distance along of the first footing that's too steep above one before it.
fn first_rise(footings: [Footing], tolerance: Tolerance) -> Along? {
  Limits { slope, step, .. } = tolerance.limits

  // A footing isn't needed as the foot of a rise if another is as low and has as low an intercept.
  // So in these the heights go up and the intercepts go down.
  var feet = List<Footing>()
  for top in footings {
    count = feet.partition_point(foot => top.height - foot.height > step)
    if count > 0 and top.intercept(slope) - feet[count - 1].intercept(slope) > tolerance.across() {
      return top.along
    }

    while feet.last() is some(foot) and foot.height >= top.height { _ = feet.pop() }
    if feet.last() is some(foot) and foot.intercept(slope) <= top.intercept(slope) { continue }
    feet.push(top)
  }

  none
}

// What the slope limit allows between two footings that are abreast, times `rise_scale`.
fn Tolerance.across(self) -> Int { @limits.slope * (@width + leeway) }

// The height, at the path's start and times `rise_scale`, of the line that climbs to the footing at
// this slope.
fn Footing.intercept(self, slope: Slope) -> Int { @height * rise_scale - slope * @along }
