// Says how far a wedge is seen, for a path that trusts only so long a gap between ground returns.

import ./profile { Class, Length }
import ./wedges { Member }

// A stretch between two successive ground returns.
data Gap { from: Length, length: Length }

pub type Sight {
  clear_distance: Length,
  // Each gap that's longer than all before it, outward. No other can be the first that's too long.
  gaps: List<Gap>,
}

// `members` go outward, and `classes` is for the whole sweep.
pub fn Sight.new(members: [Member], classes: [Class], clear_distance: Length) -> Sight {
  proved require every member in members { member.index < classes.size }

  var gaps = List<Gap>(), last: Length = 0, longest: Length = 0
  for member in members {
    if classes[member.index] is not :ground { continue }
    range = member.sample.range
    if range - last > longest {
      longest = range - last
      gaps.push(Gap { from: last, length: longest })
    }

    last = range
  }

  Sight { clear_distance, gaps }
}

// The range of the farthest place that's seen.
pub fn Sight.reach(self, longest_gap: Length) -> Length {
  gap = @gaps.first_where(each => each.length > longest_gap) else return @clear_distance
  min(gap.from, @clear_distance)
}
